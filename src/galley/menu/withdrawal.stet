// Which cards come down when a substitution that adds an allergen is filed.
part of menu

// `is_for_oil` says whether the original is an oil that's in a fryer or a plan.
pub data Withdrawal { filed: Substitution, is_for_oil: Bool }

// Only oil and leftovers take a substitute to a meal that it doesn't cover, and only a fryer takes
// it to an earlier one.
pub fn Withdrawal.reaches(self, served_at: Meal, planned: Dish) -> Bool {
  spec has_begun = (@filed.meals.from else served_at).key() <= served_at.key()
  spec has_ended = (@filed.meals.until else served_at).key() < served_at.key()
  claim if @filed.reaches(planned.exposure) and has_begun {
    result
      == (not has_ended
        or planned.is_fried
        or planned.leftovers.size > 0
        or @filed.reaches_by_oil(planned.exposure))
  }

  can_be_carried = planned.is_fried_or_has_leftovers()
    and (@is_for_oil or not @filed.meals.starts_after(served_at))
  @filed.reaches(planned.exposure)
    and (@filed.meals.has(served_at) or can_be_carried or @filed.reaches_by_oil(planned.exposure))
}

// Withdraws the card of every dish that a substitution reaches, even one that already warns of all
// that it adds.
pub fn Menu.withdraw_cards(edit self, cause: Withdrawal) {
  claim @dishes.size == old @dishes.size
  claim every at, was in old @dishes {
    if cause.reaches(@meal, was) {
      @dishes[at].card is not :standing(_)
    } else {
      @dishes[at].card == was.card
    }
  }

  claim not @has_card_despite(cause)

  if not @dishes.any(each => cause.reaches(@meal, each)) { return }
  @start_revision()
  for edit each in @dishes {
    if cause.reaches(@meal, each) { each.withdraw_card() }
  }
}

pub fn Menu.has_card_despite(self, cause: Withdrawal) -> Bool {
  claim result == any each in @dishes { each.card is :standing(_) and cause.reaches(@meal, each) }

  @dishes.any(each => each.card is :standing(_) and cause.reaches(@meal, each))
}
