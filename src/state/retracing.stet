// Keeps the open menus up to date with the rest of the stored data.
part of state

// Whether the open menus, in the order of their meals, have been traced from the data as it stands.
pub spec fn State.is_traced(self) -> Bool {
  any schedule: Schedule { @has_schedule(schedule) and schedule.is_traced() }
}

spec fn State.has_schedule(self, schedule: Schedule) -> Bool {
  @has_kitchen(schedule.kitchen) and @has_oils(schedule.oils) and has_menus(@menus, schedule.menus)
}

spec fn State.has_kitchen(self, kitchen: Kitchen) -> Bool {
  every id: Text {
    identical(kitchen.pantry.ingredients.get(id), @ingredients.row(id))
      and identical(kitchen.cookbook.recipes.get(id), @recipes.row(id))
      and identical(kitchen.profiles.get(id), @profiles.row(id))
      and identical(kitchen.substitutions.get(id), @substitutions.row(id))
  }
}

spec fn State.has_oils(self, oils: Oils) -> Bool {
  every number: FryerNumber { identical(oils.get(number), @fryers.row(number)?.oil) }
}

spec fn has_menus(stored: Menus, menus: [Menu]) -> Bool {
  stored.entries().size == menus.size
    and every at, (_, each) in stored.entries() { each == menus[at] }
}

// Brings every open menu up to date with the rest of the data. What's passed on through a meal
// that's over may then go into a fryer, and from there down another chain.
pub fn State.retrace(edit self) {
  claim if succeeds { @is_traced() }
  claim if succeeds { loses_nothing(@menus, old @menus) }
  claim @has_same_inputs(old self)

  loop {
    // Neither half of a round loses anything, so no number of rounds does.
    invariant loses_nothing(@menus, old @menus)

    spec untraced = @menus
    changed = @trace_open_menus()
    proof loses_nothing_in_turn(old @menus, untraced, @menus)

    spec traced = @menus
    has_gained = @follow_chains_after(changed else return)
    proof loses_nothing_in_turn(old @menus, traced, @menus)
    if not has_gained { return }
  }
}

// Whether the same menus are open, no card has gone up, and nothing has come out of a leftover or a
// released meal.
spec fn loses_nothing(menus: Menus, before: Menus) -> Bool {
  opaque
  every key: MealKey {
    if before.row(key) is some(was) {
      menus.row(key) is some(now) and now.continues(was) and now.remembers(was)
    } else {
      menus.row(key) is none
    }
  }
}

proof fn loses_nothing_in_turn(first: Menus, middle: Menus, last: Menus) {
  require loses_nothing(middle, first) and loses_nothing(last, middle)
  claim loses_nothing(last, first)

  prove every key: MealKey {
    if first.row(key) is some(was) and last.row(key) is some(now) {
      now.continues(was) and now.remembers(was)
    }
  } by {
    if first.row(key) is some(was)
        and middle.row(key) is some(between)
        and last.row(key) is some(now) {
      menu.continues_in_turn(was, between, now)
    }
  }
}

// Whether they differ only in what a trace works out.
spec fn State.has_same_inputs(self, was: State) -> Bool {
  identical(self, State {
    ..was,
    fryers: @fryers,
    menus: @menus,
    late_leftovers: @late_leftovers,
    chain_links: @chain_links,
    past_frying: @past_frying,
  })
}

// Returns the first meal whose menu has changed.
fn State.trace_open_menus(edit self) -> MealKey? {
  claim if succeeds { @is_traced() }
  claim if succeeds { loses_nothing(@menus, old @menus) }
  claim identical(self, State {
    ..old self,
    fryers: @fryers,
    menus: @menus,
    past_frying: @past_frying,
  })

  kitchen = @kitchen()
  top_up(edit @fryers, kitchen.substitutions)
  var menus = @menus.all().values()
  oils = @oils()
  spec start = oils
  kitchen.retrace(edit menus, oils)
  record_frying(edit @past_frying, menus)
  spec traced = menus
  changed = save_all(edit @menus, menus)
  prove has_menus(@menus, traced)
  spec schedule = Schedule { kitchen, menus: traced, oils: start, missed_changes: [] }
  prove @has_schedule(schedule) and schedule.is_traced()
  changed
}

fn State.kitchen(self) -> Kitchen {
  claim if succeeds { @has_kitchen(result) }

  Kitchen {
    pantry: @pantry(),
    cookbook: @cookbook(),
    profiles: @profiles.all().to_map(),
    substitutions: @substitutions.all().to_map(),
    last_approval: @last_approval,
  }
}

// A fryer may be topped up with its oil's substitute, which then stays until it's drained.
fn top_up(edit fryers: store.Table<FryerNumber, Fryer>, in_force: Map<Text, Substitution>) {
  claim every number: FryerNumber {
    if fryers.row(number) is some(each) { trace.is_topped_up(each.oil, in_force) }
  }

  rows = fryers.all().to_list()
  for at, (number, each) in rows {
    invariant every other: FryerNumber {
      (fryers.row(other) is none) == ((old fryers).row(other) is none)
    }

    invariant every i, (key, row) in rows {
      fryers.row(key) is some(now)
        and if i < at { trace.is_topped_up(now.oil, in_force) } else { identical(now, row) }
    }

    oils = substitution.as_cooked(each.oil.ingredients, in_force, topping_up)
    if not each.oil.ingredients.has_all(oils) {
      _ = fryers.update(number, stored => stored.oil.ingredients.add_all(oils))
    }
  }
}

fn State.oils(self) -> Oils {
  claim @has_oils(result)

  Map.of(@fryers.all().to_list(), ((number, each)) => (number, copy each.oil))
}

// Replaces each stored menu with the one that's at its place in the list, and returns the key of
// the first that has changed.
fn save_all(edit stored: Menus, take menus: List<Menu>) -> ignorable MealKey? {
  require menus.size == stored.size()

  claim has_menus(stored, old menus)
  claim every at, (key, row) in stored.entries() {
    (old_key, old_row) = (old stored).entries()[at]
    key == old_key and (identical(row, old_row) or identical(row, (old menus)[at]))
  }

  keys = stored.all().keys()
  var first: MealKey? = none
  for at, each in take menus {
    invariant stored.entries().size == keys.size
    invariant every i, (key, row) in stored.entries() {
      key == keys[i] and (i >= at or row == (old menus)[i])
    }

    invariant every i, (_, row) in stored.entries() {
      identical(row, (old stored).entries()[i].1) or identical(row, (old menus)[i])
    }

    if stored.get(keys[at]) != some(each) {
      stored.put(keys[at], each)
      first = first else keys[at]
    }
  }

  first
}
