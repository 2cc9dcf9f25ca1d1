// Releasing a menu, by two signatures or by an override.
part of menu

pub type Reason = Text
  where not it.is_blank() and it.size <= 2_000, "must be 1 to 2,000 bytes of text"

pub data Override is json.Json { by: Signature, reason: Reason }

// Why a menu can't be signed.
pub type Obstacle = substitution_pending | missing_course | no_full_meal

pub fn Menu.obstacles(self) -> List<Obstacle> {
  Obstacle.all.filter(obstacle => match obstacle {
    :substitution_pending => not @pending_substitutions.is_empty()
    :missing_course => not profile.missing_courses(servings(@dishes), []).is_empty()
    :no_full_meal => not @gaps.is_empty()
  })
}

fn Obstacle.refusal(self) -> error.Error {
  match self {
    :substitution_pending =>
      error.conflict("a substitution is waiting for approval", code: "substitution_pending")
    :missing_course => error.conflict("a menu needs a main and a side", code: "missing_course")
    :no_full_meal => error.conflict("someone aboard has no full meal", code: "no_full_meal")
  }
}

// The second signature clears the menu, and issues its cards.
pub fn Menu.sign(edit self, revision: Int, signature: Signature) {
  claim if succeeds {
    revision == old @revision and @gaps.is_empty() and @pending_substitutions.is_empty()
  }

  // One signature puts up no card.
  claim if not @approval.is_complete() { identical(@dishes, old @dishes) }

  @check_revision(revision)
  if @obstacles().first() is some(obstacle) { fail obstacle.refusal() }

  var approval = copy @approval
  approval.sign(signature)
  if approval.is_complete() {
    for edit each in @dishes { each.issue_card() }
    @is_released = true
  }

  @approval = approval
}

pub fn Menu.retract_signature(edit self, member_id: Str) { @approval.retract(member_id) }

// Releases the menu whatever stands in the way, without its signatures.
pub fn Menu.release_in_emergency(edit self, revision: Int, override: Override) {
  // Nothing but these keeps the crew from their meal.
  claim succeeds
    == (revision == old @revision
      and not (old @dishes).is_empty()
      and not (old @approval).is_complete()
      and old @override is none)

  // Every dish gets a card, which has all of the dish's warnings and all of its last card's.
  claim @dishes.size == old @dishes.size
  claim if succeeds {
    every at, was in old @dishes {
      @dishes[at].card is :standing(printed)
        and @dishes[at].warnings == was.warnings
        and printed.covers(was.warnings)
        and printed.covers(was.card.last_printed() else Warnings {})
    }
  }

  claim @gaps == old @gaps
    and @pending_substitutions == old @pending_substitutions
    and @approval == old @approval

  @check_revision(revision)
  if @dishes.is_empty() {
    fail error.conflict("the menu has no dishes", code: "empty_menu")
  }

  if @approval.is_complete() or @override is not none {
    fail error.conflict("the menu is already released as it stands", code: "already_released")
  }

  for edit each in @dishes { each.issue_emergency_card() }
  @is_released = true
  @override = override
}

fn Menu.check_revision(self, seen: Int) {
  if seen != @revision {
    fail error.conflict("the menu has changed", code: "stale_revision")
  }
}

// Whether whoever signed an earlier copy of the menu would be signing the same thing now.
pub fn Menu.reads_as(self, was: Menu) -> Bool {
  @dishes.map(each => (each.recipe, each.course, each.warnings))
      == was.dishes.map(each => (each.recipe, each.course, each.warnings))
    and @gaps == was.gaps
}
