// How a menu takes in a new trace. trace.stet works that out.
part of menu

pub fn Menu.prepare(
  edit self,
  book: Cookbook,
  in_force: Map<Text, Substitution>,
  last_approval: Moment,
) {
  claim every each in @dishes {
    each.knows_if_fried(book) and each.is_prepared(book, in_force, @meal)
  }

  claim @continues(old self) and identical(self, Menu { ..old self, dishes: @dishes })
  claim every at, each in @dishes { identical(each.exposure, (old @dishes)[at].exposure) }

  cutoff = if @is_released { some(last_approval) } else { none }
  for edit each in @dishes { each.prepare(book, in_force, @meal, cutoff) }
}

// What reaches each of a menu's dishes, and what the meal puts into each fryer.
pub data Trace { exposures: List<Exposure>, fried: Frying, fried_from: Lot = Lot {} }

pub fn Menu.retrace(edit self, trace: Trace, pantry: Pantry, profiles: Map<Text, Profile>) {
  require trace.exposures.size == @dishes.size

  claim @dishes.size == old @dishes.size
  claim every each in @dishes { each.warnings == pantry.warnings(each.exposure) }
  claim @continues(old self) and identical(@fried, trace.fried)
  claim if fryer.includes_frying(trace.fried, old @fried) { @remembers(old self) }
  claim every at, each in @dishes {
    each.exposure.includes(trace.exposures[at])
      and pantry.warns_of(each.exposure, each.warnings)
      and identical(each.inherited, (old @dishes)[at].inherited)
      and each.is_prepared_as((old @dishes)[at])
  }

  claim every at, each in @dishes {
    if not @is_released or trace.exposures[at].includes_oil_origins((old @dishes)[at].exposure) {
      trace.exposures[at].includes_oil_origins(each.exposure)
    }
  }

  claim @gaps.is_empty() == profile.feeds_everyone(profiles, @meal.date, servings(@dishes))
  claim @gaps == profile.gaps_among(profiles.entry_list(), @meal.date, servings(@dishes))
  claim identical(@dishes, (old self).retraced_dishes(trace, pantry))

  // No signature outlasts a change to the warnings that it was given for.
  claim if @revision == old @revision {
    every at, each in @dishes { each.warnings == (old @dishes)[at].warnings }
  } else {
    @approval.is_unsigned()
  }

  dishes = @retraced_dishes(trace, pantry)
  gaps = profile.gaps(profiles, @meal.date, servings(dishes))
  if servings(dishes) != servings(@dishes) or gaps != @gaps { @start_revision() }
  @dishes = dishes
  @gaps = gaps
  @fried = trace.fried
  @fried_from = trace.fried_from
}

fn Menu.retraced_dishes(self, trace: Trace, pantry: Pantry) -> List<Dish> {
  require trace.exposures.size == @dishes.size

  claim result.size == @dishes.size
  claim every each in result { each.warnings == pantry.warnings(each.exposure) }
  claim every at, each in result {
    each.exposure.includes(trace.exposures[at]) and pantry.warns_of(each.exposure, each.warnings)
  }

  claim every at, each in result {
    each.continues(@dishes[at])
      and identical(each.inherited, @dishes[at].inherited)
      and each.is_prepared_as(@dishes[at])
      and (if @is_released { each.exposure.includes(@dishes[at].exposure) })
  }

  claim every at, each in result {
    if not @is_released or trace.exposures[at].includes_oil_origins(@dishes[at].exposure) {
      trace.exposures[at].includes_oil_origins(each.exposure)
    }
  }

  claim every at, each in result {
    was = @dishes[at]
    if was.card == :standing(was.warnings) and each.warnings == was.warnings {
      each.card == was.card
    }
  }

  var dishes = copy @dishes
  for at, edit each in dishes { each.retrace(trace.exposures[at], pantry, @is_released) }
  dishes
}

pub fn Menu.note_pending(edit self, in_force: Map<Text, Substitution>) {
  claim identical(self, Menu { ..old self, pending_substitutions: @pending_substitutions })

  var used = BitSet.new()
  for each in @dishes { used.add_all(each.exposure.ingredients) }
  @pending_substitutions = in_force.filter_map((id, each) => {
    is_used = used.has(each.original) and each.meals.has(@meal)
    if is_used and not each.approval.is_complete() { some(copy id) } else { none }
  })
}

// Whether this is the same meal as `was`, with the same plans and dishes and no new card.
pub spec fn Menu.continues(self, was: Menu) -> Bool {
  @meal == was.meal
    and identical(@oil_changes, was.oil_changes)
    and @dishes.size == was.dishes.size
    and every at, each in @dishes { each.continues(was.dishes[at]) }
}

// Whether this still has all that may have been cooked for `was`.
pub spec fn Menu.remembers(self, was: Menu) -> Bool {
  not was.is_released
    or (@is_released
      and fryer.includes_frying(@fried, was.fried)
      and @dishes.size == was.dishes.size
      and every at, each in @dishes { each.exposure.includes(was.dishes[at].exposure) })
}

pub proof fn continues_in_turn(first: Menu, middle: Menu, last: Menu) {
  require middle.continues(first) and middle.remembers(first)
  require last.continues(middle) and last.remembers(middle)
  claim last.continues(first) and last.remembers(first)
}

pub spec fn Menu.frying(self) -> Frying { @fried }

// What may be in each fryer because of this meal, even if its dish has since left the menu.
pub fn Menu.already_fried(self) -> Frying {
  if @is_released { @fried } else { Map() }
}
