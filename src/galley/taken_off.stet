// A fried dish that's taken off a released menu may have been in the oil by then. So it still
// counts as going into each of its fryers, until that one is next filled.
part of menu

pub data TakenOff { batch: Dish, fryers: BitSet }

// What its recipe now puts into those fryers, and carries between them.
pub fn TakenOff.loads(self, book: Cookbook) -> Loads {
  var loads = copy book.makeup(@batch.recipe).fried
  loads.retain((number, _) => @fryers.has(number))
  for _, edit load in loads { load.fryers.retain_all(@fryers) }
  loads
}

// Follows their recipes and their leftovers, as for the dishes that are still on the menu.
pub fn Menu.follow_taken_off(
  edit self,
  earlier: [Menu],
  book: Cookbook,
  in_force: Map<Text, Substitution>,
) {
  claim identical(self, Menu { ..old self, taken_off: @taken_off })

  for edit each in @taken_off {
    each.batch.prepare(book, in_force, @meal, each.batch.cutoff)
    inherit_leftovers(edit each.batch, earlier)
    each.batch.correct_leftovers(
      book,
      Selection { numbers: BitSet.new(), ingredients: BitSet.new() },
      in_force,
    )
  }
}
