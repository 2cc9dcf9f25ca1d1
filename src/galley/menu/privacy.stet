// Proves rule 7 of a menu, which is all that cooks are shown of the profiles. Nothing calls this.
part of menu

// Whether cooks may not tell two profiles apart at this meal. They may only learn what a profile
// avoids, and only if it's aboard and has no full meal.
spec fn look_alike(one: Profile, other: Profile, date: Date, offered: [Serving]) -> Bool {
  if profile.goes_hungry(one, date, offered) {
    profile.goes_hungry(other, date, offered) and one.avoids == other.avoids
  } else {
    not profile.goes_hungry(other, date, offered)
  }
}

// Changing the rest of a profile makes no difference to any part of a traced menu.
pub fn hidden_details_change_no_menu(
  planned: Menu,
  trace: Trace,
  pantry: Pantry,
  profiles: Map<Text, Profile>,
  id: Text,
  other: Profile,
) -> ProofOnly<Bool> fails nothing {
  require trace.exposures.size == planned.dishes.size
  claim result

  person = profiles.get(id) else return proof_only(true)
  var other_profiles = copy profiles
  other_profiles[id] = other

  var first = copy planned, second = copy planned
  first.retrace(trace, pantry, profiles)
  second.retrace(trace, pantry, other_profiles)
  spec offered = servings(first.dishes)
  spec date = planned.meal.date
  prove identical(first.dishes, second.dishes)
  prove if look_alike(person, other, date, offered) { first.gaps == second.gaps } by {
    same_gaps(profiles.entry_list(), other_profiles.entry_list(), date, offered)
  }

  proof_only(if look_alike(person, other, date, offered) { identical(first, second) } else { true })
}

proof fn same_gaps(
  ones: [MapEntry<Text, Profile>],
  others: [MapEntry<Text, Profile>],
  date: Date,
  offered: [Serving],
) {
  require ones.size == others.size
  require every at, one in ones {
    one.key == others[at].key and look_alike(one.value, others[at].value, date, offered)
  }

  claim profile.gaps_among(ones, date, offered) == profile.gaps_among(others, date, offered)

  if ones.size > 0 {
    same_gaps(ones[..ones.size - 1], others[..ones.size - 1], date, offered)
  }
}
