// Dietary profiles, and whether a menu feeds them.
import json { Json }
import time { Date }
import ./allergens { Allergen, Warnings }
import ./dish { Course }

pub const max_profiles = 500

pub type Avoided = List<Allergen> where it.size <= 14, "can't have more than 14 allergens"

// A profile has no name and no free text, so that it can't say whose it is.
pub data Profile is Json { avoids: Avoided, arrives: Date, leaves: Date? = none }

// Someone is fed on the day that they arrive and on the day that they leave.
pub fn Profile.is_aboard(self, date: Date) -> Bool { @arrives <= date <= (@leaves else date) }

pub const full_meal: List<Course> = [:main, :side]

// A dish, as someone who is choosing their meal sees it.
pub data Serving { course: Course, warnings: Warnings }

// The courses of a full meal that have nothing for someone who avoids these allergens.
pub fn missing_courses(servings: [Serving], avoids: [Allergen]) -> List<Course> {
  full_meal.filter(course => {
    not servings.any(serving => {
      serving.course == course and avoids.all(allergen => serving.warnings.is_free_of(allergen))
    })
  })
}

// A profile that has no full meal.
pub data Gap is Json { profile: Text, avoids: Avoided, missing: List<Course> }

pub spec fn can_eat(person: Profile, course: Course, servings: [Serving]) -> Bool {
  any serving in servings {
    serving.course == course
      and every allergen in person.avoids { serving.warnings.is_free_of(allergen) }
  }
}

pub spec fn feeds_everyone(profiles: Map<Text, Profile>, date: Date, servings: [Serving]) -> Bool {
  every _, person in profiles {
    date < person.arrives
      or (person.leaves is some(last_day) and date > last_day)
      or (can_eat(person, :main, servings) and can_eat(person, :side, servings))
  }
}

pub spec fn goes_hungry(person: Profile, date: Date, servings: [Serving]) -> Bool {
  person.arrives <= date
    and (if person.leaves is some(last_day) { date <= last_day })
    and not (can_eat(person, :main, servings) and can_eat(person, :side, servings))
}

// Gaps are made from just the id and the allergens of each profile that goes hungry.
pub spec fn gaps_among(
  entries: [MapEntry<Text, Profile>],
  date: Date,
  servings: [Serving],
) -> [Gap] {
  entries
    .filter(entry => goes_hungry(entry.value, date, servings))
    .map(entry => gap(entry.key, entry.value.avoids, servings))
}

pub fn gaps(profiles: Map<Text, Profile>, date: Date, servings: [Serving]) -> List<Gap> {
  claim result.is_empty() == feeds_everyone(profiles, date, servings)
  claim result == gaps_among(profiles.entry_list(), date, servings)

  var found = List<Gap>()
  spec var done = 0
  for id, each in profiles {
    invariant done == profiles.size - _rest.size()
    invariant found == gaps_among(profiles.entry_list()[..done], date, servings)

    spec done += 1
    if not each.is_aboard(date) { continue }
    lacking = gap(id, each.avoids, servings)
    prove lacking.missing.is_empty() == not goes_hungry(each, date, servings)
    if not lacking.missing.is_empty() { found.push(lacking) }
  }

  found
}

fn gap(id: Str, avoids: Avoided, servings: [Serving]) -> Gap {
  Gap { profile: id, avoids, missing: missing_courses(servings, avoids) }
}
