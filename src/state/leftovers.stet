// Follows chains of leftovers through the links that a trace doesn't read. A served menu can't
// change, so all that its dishes' leftovers gain later goes in `late_leftovers`. A dish that had
// leftovers and has left its menu is kept in `chain_links`.
part of state

// Passes the leftovers of this meal's dishes on to all the later ones that use them. Returns
// whether an open menu has gained anything.
pub fn State.follow_chains_from(edit self, first: MealKey) -> ignorable Bool {
  claim if succeeds { loses_nothing(@menus, old @menus) }
  claim @has_only_followed_chains(old self)
    and if succeeds { result or identical(@menus, old @menus) }

  sources = @menus.all().keys() + @chain_links.all().from(first).keys()
  keys = sources.filter(key => key >= first) + @served.all().from(first).keys()
  @follow_chains(keys, Set.of(sources))
}

// Does that for the links that a trace misses, after an open menu has changed. Usually there are
// none.
fn State.follow_chains_after(edit self, changed: MealKey) -> ignorable Bool {
  claim if succeeds { loses_nothing(@menus, old @menus) }

  next =
    @served.all().after(changed).limit(1).keys() + @chain_links.all().after(changed).limit(1).keys()
  @follow_chains_from(next.min() else return false)
}

// `sources` has the meals whose dishes may have gained anything.
fn State.follow_chains(edit self, keys: [MealKey], take sources: Set<MealKey>) -> Bool {
  claim if succeeds { loses_nothing(@menus, old @menus) }
  claim @has_only_followed_chains(old self)
    and if succeeds { result or identical(@menus, old @menus) }

  book = @cookbook()
  var has_gained = false
  for key in Set.of(keys).keys().sorted() {
    invariant loses_nothing(@menus, old @menus)

    if @served.read(key, each => uses_any(each, sources)) == true
        and @note_late_leftovers(@served_menu(key, book), book) {
      sources.add(key)
    }

    spec before = @menus
    if @update_open_menu(key, book) { has_gained = true }
    proof loses_nothing_in_turn(old @menus, before, @menus)
    @update_chain_links(key, book)
  }

  has_gained
}

spec fn State.has_only_followed_chains(self, was: State) -> Bool {
  identical(self, State {
    ..was,
    menus: @menus,
    late_leftovers: @late_leftovers,
    chain_links: @chain_links,
  })
}

fn uses_any(ended: Menu, meals: Set<MealKey>) -> Bool {
  ended.dishes.any(each => each.leftovers.any(leftover => meals.has(leftover.meal().key())))
}

// Returns whether this meal has an open menu that has gained anything.
fn State.update_open_menu(edit self, key: MealKey, book: Cookbook) -> Bool {
  claim loses_nothing(@menus, old @menus) and (result or identical(@menus, old @menus))
  claim identical(self, State { ..old self, menus: @menus })

  var planned = @menus.get(key) else return false
  @inherit_from_records(edit planned, book)
  put_if_changed(edit @menus, key, planned)
}

fn State.inherit_from_records(self, edit planned: Menu, book: Cookbook) {
  claim planned.continues(old planned) and planned.remembers(old planned)

  planned.inherit(planned.dishes.map(each => @leftovers_of(each, book)))
  planned.inherit_in_oil(planned.batches_in_oil.map(each => @leftovers_of(each.batch, book)))
}

fn State.update_chain_links(edit self, key: MealKey, book: Cookbook) {
  was = @chain_links.get(key) else return
  var now = was.filter(link => @menus.read(key, each => is_proposed_again(link, each)) != true)
  for edit link in now { link.inherit(@leftovers_of(link, book)) }
  if now.is_empty() { @chain_links.remove(key) } else if now != was { @chain_links.put(key, now) }
}

// Whether a dish is back with all of its chains, so that it's no longer needed as a link.
fn is_proposed_again(link: Dish, planned: Menu) -> Bool {
  again = planned.dish(link.recipe) else return false
  link.leftovers.all(named => again.leftovers.has(named))
    and again.inherited.leftover_recipes.has_all(link.inherited.leftover_recipes)
    and again.inherited.spans(link.inherited.leftover_meals)
}

// Returns whether any dish has gained anything.
fn State.note_late_leftovers(edit self, ended: Menu, book: Cookbook) -> Bool {
  var has_gained = false
  for each in ended.dishes {
    key = dish_key(ended.meal, each.recipe)
    var late = @late_leftovers.get(key) else Exposure {}
    var found = @leftovers_of(each, book, late)
    if each.inherited.has_all(found) { continue }
    found.leave_out(each.inherited)
    if late.has_all(found) { continue }
    late.add_all(found)
    @late_leftovers.put(key, late)
    has_gained = true
  }

  has_gained
}

// Gives a menu that's being reopened all that its leftovers gained while it wasn't traced.
fn State.catch_up(edit self, edit reopened: Menu, book: Cookbook) {
  keys = reopened.dishes.map(each => dish_key(reopened.meal, each.recipe))
  reopened.inherit(keys.map(key => @late_leftovers.get(key) else Exposure {}))
  for key in keys { @late_leftovers.remove(key) }
  @inherit_from_records(edit reopened, book)
}

// All that's on record for the leftovers that a dish names. `gained` is what a served dish is
// already known to have gained.
fn State.leftovers_of(
  self,
  heir: Dish,
  book: Cookbook,
  gained: Exposure = Exposure {},
) -> Exposure {
  var food = heir.named_leftovers(book)
  for leftover in heir.leftovers {
    (key, recipe) = (leftover.meal().key(), leftover.recipe)
    left = @menus.read(key, each => each.left_of(recipe) else Exposure {})
      else @left_of_served(leftover, book)
    if left is some(found) { food.add_all(found) }
    if @late_leftovers.get(dish_key(leftover.meal(), recipe)) is some(late) { food.add_all(late) }
  }

  // A draft's dish can only be in food that took it in before it went, and so has its leftovers.
  var known = copy heir.inherited
  known.add_all(gained)
  known.add_all(food)
  for leftover in heir.leftovers {
    _ = @chain_links.read(leftover.meal().key(), dishes => {
      for link in dishes {
        if link.recipe == leftover.recipe and known.has_all(link.named_leftovers(book)) {
          food.add_all(link.inherited)
        }
      }
    })
  }

  with_lost_chains(food, heir.inherited, gained)
}

type DishKey = (Date, Int, Text)

fn dish_key(served_at: Meal, recipe: Str) -> DishKey {
  (date, hour) = served_at.key()
  (date, hour, recipe)
}
