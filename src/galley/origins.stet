// Which meals a fried dish's food came from, so that a late substitute can find its original in the
// oil. Two records are made from this.
//
// - `Menu.fried_from` is one lot for all that a meal puts in its fryers. It goes into the oil with
//   that food, and from there into each dish that shares the oil.
// - `State.past_frying` keeps the lots apart, and keeps them for good. When a substitution is
//   filed, it says which of the covered meals had fried the original.
part of dish

// What a trace sends into a fryer. That includes the traces that its leftovers have picked up, but
// not the oil that it only gets by being fried.
pub fn Dish.lots_going_in(self, served_at: Meal) -> List<Lot> {
  var lots = @lots_before_frying(served_at)
  lots.push(@inherited.shared)
  lots
}

// What it's made of in the end. That includes its oil, but no traces, which are on record for the
// meal that fried them. This is what `past_frying` keeps, and what goes in if it's fried whole.
pub fn Dish.lots_made_of(self, served_at: Meal) -> List<Lot> {
  var lots = @lots_before_frying(served_at)
  lots.push(Lot { ingredients: @exposure.oil.ingredients, meals: served_at.alone() })
  lots
}

// Its own recipe's ingredients are from its own meal, and its leftovers' are from theirs.
fn Dish.lots_before_frying(self, served_at: Meal) -> List<Lot> {
  [
    Lot { ingredients: @prepared, meals: served_at.alone() },
    Lot { ingredients: @inherited.ingredients, meals: @inherited.leftover_meals },
  ]
}
