// A list of allergens is a set, whichever route it's sent to.
import json
import random
import server/scenarios
import ./galley/allergens { Allergen }
import ./scenes { Galley, lunch, with_galley }

with scenarios

// The same allergens in a random order, with the first of them twice if there's room.
fn jumbled(edit rng: random.Rng, listed: [Allergen]) -> List<Str> {
  var names = Allergen.all.filter(each => listed.has(each)).map(each => each.name)
  rng.shuffle(edit names)
  if 0 < names.size < Allergen.all.size { names.push(names[0]) }
  names
}

fn all_that_is_shown(galley: Galley) -> List<Text> {
  paths = ["/ingredients", "/profiles", lunch, "{lunch}/cards"]
  paths.map(path => copy galley.medic.get(path).body)
}

test "sending the same allergens again changes nothing, however they're listed" (
  contains: List<Allergen>,
  may_contain: List<Allergen>,
  avoids: List<Allergen>,
  seed: u64,
) {
  var rng = random.new(seed)
  with_galley(galley => {
    galley.plan_plain_meal(lunch)
    galley.stock("stew", jumbled(edit rng, contains), jumbled(edit rng, may_contain))
    id = galley.add_profile(jumbled(edit rng, avoids))
    _ = galley.release_in_emergency(lunch)
    before = all_that_is_shown(galley)

    // A "may contain" adds nothing to a "contains".
    both = jumbled(edit rng, contains + may_contain)
    expect galley.record_label("stew", jumbled(edit rng, contains), both).status() == 200
    again = json.object().put("avoids", jumbled(edit rng, avoids)).put("arrives", "2027-02-17")
    expect galley.medic.put("/profiles/{id}", again.finish()).status() == 200
    expect all_that_is_shown(galley) == before
  })
}
