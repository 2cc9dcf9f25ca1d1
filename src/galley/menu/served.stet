// Ending a meal, and reopening one that was ended by mistake.
part of menu

pub fn Menu.end_service(edit self) {
  claim succeeds == (old @is_released and not old @awaits_oil)

  if not @is_released {
    fail error.conflict("the menu was never released", code: "not_released")
  }

  if @awaits_oil {
    fail error.conflict("a planned oil change hasn't been made", code: "oil_change_due")
  }

  @is_served = true
}

pub fn Menu.check_is_served(self) {
  if not @is_served {
    fail error.conflict("that meal isn't over", code: "not_served")
  }
}

pub fn Menu.reopen(edit self) {
  claim succeeds == old @is_served
  claim if succeeds {
    not @is_served and @revision > old @revision and @approval.is_unsigned() and @override is none
  }

  // No card is up, and nothing is forgotten of the food, its frying or its last cards.
  claim @is_released == old @is_released and identical(@fried, old @fried)
  claim @dishes.size == old @dishes.size
  claim if succeeds {
    every at, was in old @dishes {
      now = @dishes[at]
      now.card is not :standing(_)
        and now.card.last_printed() == was.card.last_printed()
        and now.continues(was)
        and identical(now.exposure, was.exposure)
        and now.warnings == was.warnings
    }
  }

  @check_is_served()
  @start_revision()
  for edit each in @dishes { each.withdraw_card() }
  @is_served = false
}

// Whether this is a served menu that's open again, with nothing released and nothing forgotten.
pub fn Menu.is_reopening_of(self, was: Menu) -> Bool {
  @status() is :needs_clearance
    and @revision > was.revision
    and @approval.signatures().is_empty()
    and @dishes.all(each => each.card is not :standing(_))
    and @keeps_warnings_of(was)
    and was.dishes.all(each => {
      @dish(each.recipe) is some(now)
        and now.exposure.ingredients.has_all(each.exposure.ingredients)
        and now.exposure.traces.has_all(each.exposure.traces)
    })
}
