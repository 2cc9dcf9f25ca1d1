// What's done as part of every change to the stored data, and the rules that it then has to pass. A
// change that breaks one saves nothing.
part of state

pub State is saved_state.Stored {
  keeps_members = true

  // This is part of every change, so no route can leave a menu out of date.
  fn add_to_change(before: State, edit after: State, edit tx: Tx) {
    after.retrace()
    after.record_history(before, edit tx)
  }

  fn rules(before: State, after: State, edit tx: Tx) {
    // A new table won't compile until it's listed here.
    State {
      staff: _,
      ingredients: _,
      recipes: _,
      substitutions: _,
      fryers: _,
      profiles: _,
      menus: _,
      served: _,
      late_leftovers: _,
      chain_links: _,
      past_frying: _,
      history: _,
      last_discarded_revision: _,
      last_approval: _,
      is_upgraded: _,
    } = after

    guard_staff(before, after, edit tx)
    guard_ingredients(before, after, edit tx)
    guard_recipes(before, after, edit tx)
    guard_fryers(before, after, edit tx)
    guard_menus(before, after, edit tx)
    guard_cards(before, after, edit tx)
    guard_signatures(before, after, edit tx)
    guard_history(before, after, edit tx)

    // Whichever route made the change, it leaves every open menu traced. The `if` only leaves out
    // the tests that break a rule on purpose.
    if not tx.skips_proof {
      proved require after.is_traced()
    }
  }
}

fn State.record_history(edit self, before: State, edit tx: Tx) {
  claim identical(self, State { ..old self, history: @history })

  reopened = @menus.all().keys().filter_map(key => before.served.get(key))
  for was in before.menus.all().values() + reopened {
    now = @menu(was.meal) else continue  // It was a draft, and has been discarded.
    (date, hour) = was.meal.key()
    for event in history.events_between(was, now) {
      author = @staff.get(tx.user_id)
      @history.insert((date, hour, tx.new_id()), Entry {
        at: tx.now,
        by: author?.name,
        revision: now.revision,
        event,
      })
    }
  }
}

fn guard_staff(before: State, after: State, edit tx: Tx) {
  by_admin = after.staff.all_changes(before.staff, (_, _, _) => tx.role >= access.admin_rank)
  tx.guard_rule("only an admin gives out roles", by_admin)
}

fn guard_ingredients(before: State, after: State, edit tx: Tx) {
  // Traces know an ingredient by its number.
  numbers_stay = after.ingredients.all_changes(before.ingredients, (_, was, now) => {
    was is none or was?.number == now?.number
  })

  tx.guard_rule("an ingredient is never removed or renumbered", numbers_stay)

  starts_unchecked = after.ingredients.all_changes(before.ingredients, (_, was, now) => {
    now?.is_checked != true or was?.label == now?.label
  })

  kept_starts_unchecked = tx.keeps_rule("a new or changed label is unchecked", starts_unchecked)
  proved require kept_starts_unchecked
}

fn guard_recipes(before: State, after: State, edit tx: Tx) {
  recipes_stay = after.recipes.all_changes(before.recipes, (_, _, now) => now is not none)
  tx.guard_rule("a recipe is never removed", recipes_stay)

  // Leftovers know a recipe by its number, which comes from this order.
  order_stays = after.recipes.all_changes(before.recipes, (_, was, now) => {
    later = now else return true
    if was is some(earlier) {
      later.written_after == earlier.written_after
    } else {
      later.written_after >= before.recipes.size()
    }
  })

  tx.guard_rule("a recipe is never renumbered", order_stays)
}

fn guard_fryers(before: State, after: State, edit tx: Tx) {
  fryers_stay = after.fryers.all_changes(before.fryers, (_, _, now) => now is not none)
  tx.guard_rule("a fryer is never removed", fryers_stay)
}

fn guard_menus(before: State, after: State, edit tx: Tx) {
  // A trace takes the order of the keys for the order of the meals.
  in_place =
    after.menus.all_changes(before.menus, (key, _, now) => now is none or now?.meal.key() == key)
  tx.guard_rule("a menu is kept under its own meal", in_place)

  released_stay = after.menus.all_changes(before.menus, (key, was, now) => {
    was?.is_released != true or now?.is_released == true or after.served.has(key)
  })

  tx.guard_rule("a menu that was released stays on record", released_stay)

  only_reopened = after.served.all_changes(before.served, (key, was, now) => {
    ended = was else return true
    now is none and after.menus.get(key) is some(reopened) and reopened.is_reopening_of(ended)
  })

  tx.guard_rule("a served menu only changes by being reopened", only_reopened)
}

fn guard_cards(before: State, after: State, edit tx: Tx) {
  // This looks at the menus after their last trace, whichever route filed the substitution.
  cards_come_down = after.substitutions.all_changes(before.substitutions, (_, was, now) => {
    filed = now else return true
    is_new = was?.original != filed.original
      or was?.substitute != filed.substitute
      or was?.meals != filed.meals
    not is_new or not after.leaves_card_up(filed)
  })

  tx.guard_rule("an added allergen withdraws each card that it reaches", cards_come_down)

  warnings_stay = after.menus.all_changes(before.menus, (_, was, now) => {
    if was is some(earlier) and now is some(later) {
      is_cleared = later.approval.is_complete() and not earlier.approval.is_complete()
      is_cleared or later.keeps_warnings_of(earlier)
    } else {
      true
    }
  })

  tx.guard_rule("only a clearance takes a warning off a card", warnings_stay)
}

fn State.leaves_card_up(self, filed: Substitution) -> Bool {
  ((_, original), (_, substitute)) = (@numbered(filed.original), @numbered(filed.substitute))
  cause = @withdrawal(filed)
  substitution.adds_allergen(original, substitute)
    and @menus.all().values().any(each => each.has_card_despite(cause))
}

fn guard_signatures(before: State, after: State, edit tx: Tx) {
  signed_as_seen = after.menus.all_changes(before.menus, (_, was, now) => {
    later = now else return true
    later.approval.signatures().is_empty() or (was is some(earlier) and later.reads_as(earlier))
  })

  tx.guard_rule("a signature is for the menu as it stands", signed_as_seen)

  labels_as_seen = after.ingredients.all_changes(before.ingredients, (_, was, now) => {
    earlier = was else return true
    now?.label == earlier.label or not after.is_half_approved(earlier.number)
  })

  tx.guard_rule("a substitution's two signatures are for the same labels", labels_as_seen)

  signed_in_person = after.menus.all_changes(before.menus, (_, was, now) => {
    before.is_signed_by(tx.user_id, was?.approval, now?.approval)
  })
    and after.substitutions.all_changes(before.substitutions, (_, was, now) => {
      before.is_signed_by(tx.user_id, was?.approval, now?.approval)
    })

  tx.guard_rule("people sign only for themselves, and in their own office", signed_in_person)
}

// Whether a substitution to or from this ingredient has just one of its signatures.
fn State.is_half_approved(self, number: Number) -> Bool {
  @substitutions.all().values().any(each => {
    (each.original == number or each.substitute == number) and each.approval.signatures().size == 1
  })
}

// Whether each signature that an approval has gained is this member's, in the role that they have.
fn State.is_signed_by(self, member_id: Str, was: Approval?, now: Approval?) -> Bool {
  member = @staff.get(member_id)
  (now else Approval()).signatures().all(signature => {
    role = match signature.office {
      :head_cook => Role.head_cook
      :medic => Role.medic
    }

    (was else Approval()).signatures().has(signature)
      or (signature.id == member_id and member?.role == role)
  })
}

fn guard_history(before: State, after: State, edit tx: Tx) {
  tx.guard_rule("history never changes", after.history.all_old_rows(before.history, _ => false))
}
