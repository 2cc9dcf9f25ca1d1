// What a menu keeps of the dishes that are taken off it. state/taken_off.stet lists those records.
part of menu

pub fn Menu.remove_dish(edit self, recipe: Str, book: Cookbook) -> ignorable Dish {
  claim if succeeds { @revision > old @revision and @approval.is_unsigned() }
  claim if succeeds and old @is_released {
    (old self).dish(recipe) is some(removed)
      and @spare_food.get(recipe) is some(kept)
      and kept.includes(removed.exposure)
  }

  claim every id, was in old @spare_food {
    @spare_food.get(id) is some(kept) and kept.includes(was)
  }

  at = error.found(@dishes.find_where(each => each.recipe == recipe))
  @start_revision()
  removed = @dishes.remove(at)
  if removed.card.last_printed() is some(printed) { @removed_cards[recipe] = printed }
  if @is_released {
    @spare_food.get_or_insert(recipe, Exposure {}).add_all(removed.exposure)
    if removed.is_fried {
      @batches_in_oil.push_unique(BatchInOil {
        batch: removed,
        fryers: book.makeup(recipe).food.fryers,
      })
    }
  }

  removed
}

// A fried dish that's taken off a released menu may have been in the oil by then. So it still
// counts as going into each of these fryers, until that one is next filled.
pub data BatchInOil { batch: Dish, fryers: BitSet }

// What its recipe now puts into those fryers, and carries between them.
pub fn BatchInOil.loads(self, book: Cookbook) -> Loads {
  var loads = copy book.makeup(@batch.recipe).fried
  loads.retain((number, _) => @fryers.has(number))
  for _, edit load in loads { load.fryers.retain_all(@fryers) }
  loads
}

// Brings each batch up to date with its recipe and its leftovers, as if it were still on the menu.
pub fn Menu.update_batches_in_oil(
  edit self,
  earlier: [Menu],
  book: Cookbook,
  in_force: Map<Text, Substitution>,
) {
  claim identical(self, Menu { ..old self, batches_in_oil: @batches_in_oil })

  for edit each in @batches_in_oil {
    each.batch.prepare(book, in_force, @meal, each.batch.cutoff)
    inherit_from_open_menus(edit each.batch, earlier)
    each.batch.correct_leftovers(
      book,
      Selection { numbers: BitSet.new(), ingredients: BitSet.new() },
      in_force,
    )
  }
}

// Gives each batch more from its leftovers.
pub fn Menu.inherit_in_oil(edit self, foods: [Exposure]) {
  require foods.size == @batches_in_oil.size

  for at, edit each in @batches_in_oil { each.batch.inherit(foods[at]) }
}

// Call this for each open menu in turn when a fryer is filled. `in_oil` gathers the recipes of the
// food that was taken off and had gone into it.
pub fn Menu.drain_batches(edit self, drained: FryerNumber, book: Cookbook, edit in_oil: BitSet) {
  if @oil_changes.has(drained) { in_oil.clear() }
  for edit each in @batches_in_oil {
    if each.loads(book).get(drained) is some(load) {
      in_oil.add_all(load.parts)
      in_oil.add_all(each.batch.inherited.leftover_recipes)
    }

    each.fryers.remove(drained)
  }

  @batches_in_oil.retain(each => not each.fryers.is_empty())
  if not @is_released { return }
  for edit each in @dishes {
    if book.makeup(each.recipe).fried.has(drained) { each.note_old_oil(in_oil) }
  }
}

pub fn Menu.correct_old_oil(
  edit self,
  was: Cookbook,
  now: Cookbook,
  in_force: Map<Text, Substitution>,
) -> List<Lot> {
  var gained = List<Lot>()
  for edit each in @dishes { gained.push(each.correct_old_oil(was, now, in_force)) }
  gained
}
