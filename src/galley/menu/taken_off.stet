// A fried dish that's taken off a released menu may have been in the oil by then. So it still
// counts as going into each of its fryers, until that one is next filled.
part of menu

pub data TakenOff { batch: Dish, fryers: BitSet }

// What its recipe now puts into those fryers, and carries between them.
pub fn TakenOff.loads(self, book: Cookbook) -> Loads {
  var loads = copy book.makeup(@batch.recipe).fried
  loads.retain((number, _) => @fryers.has(number))
  for _, edit load in loads { load.fryers.retain_all(@fryers) }
  loads
}

// Follows their recipes and their leftovers, as for the dishes that are still on the menu.
pub fn Menu.follow_taken_off(
  edit self,
  earlier: [Menu],
  book: Cookbook,
  in_force: Map<Text, Substitution>,
) {
  claim identical(self, Menu { ..old self, taken_off: @taken_off })

  for edit each in @taken_off {
    each.batch.prepare(book, in_force, @meal, each.batch.cutoff)
    inherit_leftovers(edit each.batch, earlier)
    each.batch.correct_leftovers(
      book,
      Selection { numbers: BitSet.new(), ingredients: BitSet.new() },
      in_force,
    )
  }
}

// Gives each of them more from its leftovers.
pub fn Menu.inherit_taken_off(edit self, foods: [Exposure]) {
  require foods.size == @taken_off.size

  for at, edit each in @taken_off { each.batch.inherit(foods[at]) }
}

// Call this for each open menu in turn when a fryer is filled. `in_oil` gathers the recipes of the
// food that was taken off and had gone into it.
pub fn Menu.drain_taken_off(edit self, drained: FryerNumber, book: Cookbook, edit in_oil: BitSet) {
  if @oil_changes.has(drained) { in_oil.clear() }
  for edit each in @taken_off {
    if each.loads(book).get(drained) is some(load) {
      in_oil.add_all(load.parts)
      in_oil.add_all(each.batch.inherited.leftover_recipes)
    }

    each.fryers.remove(drained)
  }

  @taken_off.retain(each => not each.fryers.is_empty())
  if not @is_released { return }
  for edit each in @dishes {
    if book.makeup(each.recipe).fried.has(drained) { each.note_drained(in_oil) }
  }
}

pub fn Menu.correct_drained(
  edit self,
  was: Cookbook,
  now: Cookbook,
  in_force: Map<Text, Substitution>,
) -> List<Lot> {
  var gained = List<Lot>()
  for edit each in @dishes { gained.push(each.correct_drained(was, now, in_force)) }
  gained
}
