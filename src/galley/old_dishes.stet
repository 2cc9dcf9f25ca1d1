// Earlier builds didn't record where a dish's ingredients came from, or when it was released. This
// allows for all that may have been so.
part of dish

// The cutoff for food that may have been released at any time. Every approval comes later, so none
// takes an original out of it.
pub const before_any_approval = Moment.epoch()

// Whatever fried food has that its recipes don't call for counts as its oil, and all of its traces
// count as being from any meal up to `last`.
pub fn assume_origins(
  edit food: Exposure,
  recipe: Str?,
  last: Meal,
  cutoff: Cutoff,
  book: Cookbook,
) {
  food.cutoff = food.cutoff else cutoff
  if food.traces.is_empty() { return }  // No part of it was fried.
  var oil = copy food.ingredients
  oil.remove_all(book.ingredients_of(food.leftover_recipes))
  if recipe is some(id) { oil.remove_all(book.makeup(id).food.ingredients) }
  meals = Span { until: last }
  food.oil.add_all(Lot { ingredients: oil, meals })
  food.shared.add_all(Lot { ingredients: food.traces, meals })
}

pub fn Dish.fill_in(edit self, served_at: Meal, cutoff: Cutoff, book: Cookbook) {
  claim @card == old @card and @warnings == old @warnings

  if @cutoff is not none { return }
  assume_origins(edit @inherited, none, @leftover_meals().until else served_at, none, book)
  if cutoff is none { return }  // The rest of a draft is traced afresh.
  assume_origins(edit @exposure, @recipe, served_at, cutoff, book)
  @prepared = @exposure.ingredients
  @cutoff = cutoff
}

// All that's known of a batch that an earlier build took off its menu. Its leftovers may be any of
// the `others` that fit the record.
pub fn Dish.of_old_batch(recipe: Str, food: Exposure, others: [Leftover], book: Cookbook) -> Dish {
  meals = food.leftover_meals else all_meals
  Dish {
    recipe: Id(recipe),
    name: Name(recipe),
    course: :main,
    leftovers: others.filter(
      each => meals.has(each.meal()) and food.leftover_recipes.has(book.makeup(each.recipe).number)
    ),
    inherited: Exposure {
      leftover_recipes: food.leftover_recipes,
      leftover_meals: food.leftover_meals,
      cutoff: food.cutoff,
      oil: Lot {},
      shared: Lot {},
    },
    exposure: food,
  }
}
