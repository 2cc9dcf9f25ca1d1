// The sheet of cards that a steward prints for the serving line.
import json
import server/scenarios { anonymous }
import ./scenes { dinner, Galley, log_in, lunch, with_recipes }

with scenarios

fn with_named_dishes(scene: fn(Galley)) {
  with_recipes(galley => {
    galley.stock("flour", ["gluten"])
    galley.stock("pesto", ["milk", "tree_nuts"], ["peanuts"])
    galley.write_recipe("roast", ["chicken"], name: "Roast chicken")
    galley.write_fried_recipe("fish", 1, ["cod", "flour"], name: "Fried cod")
    galley.write_recipe("pasta", ["flour", "pesto"], name: "Pesto pasta")
    galley.write_recipe("mash", ["potato", "butter"], name: "Mash")
    galley.write_fried_recipe("chips", 1, ["potato"], name: "Chips")
    scene(galley)
  })
}

// `blocks` are those that follow the first line of lunch's sheet.
fn expect_sheet(galley: Galley, status: Str, blocks: [Str]) {
  heading = "2027-03-01 lunch, revision {galley.line(lunch).int_at("revision")}, {status}\n"
  reply = galley.sheet(lunch)
  expect reply.status() == 200 and reply.header("content-type") == "text/plain; charset=utf-8"
  expect reply.body == heading + blocks.map(block => "\n{block}\n").join("")
}

const roast: Str = "Roast chicken\nNo allergens"

test "a sheet has a block for each card" {
  with_named_dishes(galley => {
    galley.plan_and_clear(lunch, ["roast", "mash"])
    expect_sheet(galley, "cleared", [roast, "Mash\nContains: milk"])
  })
}

test "a sheet keeps the line's order, and leaves out a list that's empty" {
  with_named_dishes(galley => {
    galley.plan_and_clear(lunch, ["fish", "pasta", "chips"])
    expect_sheet(galley, "cleared", [
      "Fried cod\nContains: fish, gluten",
      "Pesto pasta\nContains: gluten, milk, tree nuts\nMay contain: peanuts",
      "Chips\nMay contain: fish, gluten",
    ])
  })
}

test "a withdrawn card is off the sheet until an override" {
  with_named_dishes(galley => {
    galley.plan_and_clear(lunch, ["roast", "mash"])
    _ = galley.substitute("butter", "margarine")
    expect_sheet(galley, "needs_clearance", [roast, "Do not serve: mash"])

    seen = json.object().put("revision", galley.line(lunch).int_at("revision"))
    _ = galley.medic.post("{lunch}/override", seen.put("reason", "Muster").finish())
    expect_sheet(galley, "overridden", [roast, "Mash\nContains: milk, soya"])
  })
}

test "a held card is off the sheet until the oil is in" {
  with_named_dishes(galley => {
    galley.plan(lunch, ["roast", "chips"])
    galley.plan_oil(lunch, 1)
    galley.clear(lunch)
    expect_sheet(galley, "cleared", [roast, "Do not serve: chips"])

    held = galley.sheet(lunch)
    galley.fill(1)
    expect_sheet(galley, "cleared", [roast, "Chips\nNo allergens"])
    expect galley.sheet(lunch).body.lines()[0] == held.body.lines()[0]
  })
}

test "a draft's sheet has no cards" {
  with_named_dishes(galley => {
    galley.plan(lunch, ["roast", "mash"])
    expect_sheet(galley, "draft", ["Do not serve: roast, mash"])

    for recipe in ["roast", "mash"] { _ = galley.cook.delete("{lunch}/dishes/{recipe}") }
    expect_sheet(galley, "draft", [])
  })
}

test "each control character or line break in a name prints as a space" {
  (name, printed) = each(
    ("Purée\nmaison", "Purée maison"),
    ("Mash\r\n\r\nPie\nNo allergens\n", "Mash    Pie No allergens "),
    ("a\u{0}b\tc\u{b}d\u{c}e\u{1b}f\u{1f}g\u{7f}h", "a b c d e f g h"),
    ("a\u{80}b\u{85}c\u{9f}d\u{2028}e\u{2029}f", "a b c d e f"),
    ("\u{1}", " "),
    (" tree_nuts~\u{a0}‧… 🥔 ", " tree_nuts~\u{a0}‧… 🥔 "),
  )

  with_named_dishes(galley => {
    galley.write_recipe("mash", ["potato", "butter"], name: name)
    galley.plan_and_clear(lunch, ["roast", "mash"])
    expect_sheet(galley, "cleared", [roast, "{printed}\nContains: milk"])
  })
}

test "a sheet says what an unchecked label leaves unknown, and never that it has no allergens" {
  with_named_dishes(galley => {
    _ = galley.record_label("stock-cube", [])
    galley.write_recipe("roast", ["chicken", "stock-cube"], name: "Roast chicken")
    galley.write_recipe("pasta", ["flour", "pesto", "stock-cube"], name: "Pesto pasta")
    galley.plan_and_clear(lunch, ["roast", "pasta", "mash"])
    expect_sheet(galley, "cleared", [
      "Roast chicken\nUnknown: celery, crustaceans, eggs, fish, gluten, lupin, milk, molluscs, "
        + "mustard, peanuts, sesame, soya, sulphites, tree nuts",
      "Pesto pasta\nContains: gluten, milk, tree nuts\nMay contain: peanuts\n"
        + "Unknown: celery, crustaceans, eggs, fish, lupin, molluscs, mustard, sesame, soya, "
        + "sulphites",
      "Mash\nContains: milk",
    ])
  })
}

test "a sheet says nothing of someone who has no full meal" {
  with_named_dishes(galley => {
    _ = galley.add_profile(["milk"])
    galley.plan(lunch, ["roast", "mash"])
    _ = galley.release_in_emergency(lunch)
    expect galley.line(lunch).int_at("profiles_without_full_meal") == 1
    expect_sheet(galley, "overridden", [roast, "Mash\nContains: milk"])
  })
}

test "a sheet has the line's callers and refusals, and printing changes nothing" {
  with_named_dishes(galley => {
    galley.plan_and_clear(lunch, ["roast", "mash"])
    records = [lunch, "{lunch}/history"]
    before = records.map(path => copy galley.cook.get(path).body)
    for reader in [galley.storekeeper, galley.cook, galley.head_cook, galley.medic] {
      expect reader.get("{lunch}/cards/sheet").body == galley.sheet(lunch).body
    }

    expect records.map(path => copy galley.cook.get(path).body) == before

    galley.end_service(lunch)
    for (reader, menu, status) in [
      (log_in("admin"), lunch, 403),
      (anonymous(), lunch, 401),
      (galley.steward, dinner, 404),
      (galley.steward, lunch, 409),
    ] {
      refusal = reader.get("{menu}/cards/sheet")
      expect refusal.status() == status and refusal.body == reader.get("{menu}/cards").body
    }

    expect galley.sheet(lunch).text_at("error") == "already_served"
  })
}

test "a dish keeps the name that it was proposed with" {
  with_named_dishes(galley => {
    galley.plan_and_clear(lunch, ["roast", "mash"])
    before = galley.sheet(lunch).body
    galley.write_recipe("mash", ["potato", "butter"], name: "Creamed potato")
    expect galley.sheet(lunch).body == before

    galley.plan_and_clear(dinner, ["roast", "mash"])
    expect galley.sheet(dinner).body.ends_with("\n\nCreamed potato\nContains: milk\n")
  })
}
