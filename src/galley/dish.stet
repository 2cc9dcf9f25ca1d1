// One dish on one menu.
part origins, old_dishes

import bitset { BitSet }
import json { Json }
import time { Date }
import server/store
import ./allergens { Warnings }
import ./cookbook { Cookbook, Selection }
import ./exposure { Exposure }
import ./fryer { FryerNumber }
import ./ids { Id, Name }
import ./lot { Lot }
import ./meal { all_meals, Meal, Sitting, Span }
import ./pantry { Pantry }
import ./substitution { as_cooked, Cooking, Cutoff, is_cooked_for, Substitution }

pub type Course = starter | main | side | dessert

// A card that has been withdrawn remembers what it said.
pub type Card = not_issued | standing(Warnings) | withdrawn(Warnings)

pub fn Card.last_printed(self) -> Warnings? {
  match self {
    :not_issued => none
    :standing(printed) | :withdrawn(printed) => printed
  }
}

// What's left of a dish from an earlier meal.
pub data Leftover is Json { date: Date, sitting: Sitting, recipe: Id }

pub fn Leftover.meal(self) -> Meal { Meal { date: @date, sitting: @sitting } }

pub type Dish {
  pub readonly recipe: Id,
  pub readonly name: Name,
  pub readonly course: Course,
  pub readonly leftovers: List<Leftover>,

  // All that has reached those leftovers. It stays if their dish leaves its own menu.
  pub readonly inherited: Exposure = Exposure {},
  pub readonly exposure: Exposure = Exposure {},

  // What its own recipe has put into it, since cooking may have begun.
  pub readonly prepared: BitSet = BitSet.new(),
  pub readonly cutoff: Cutoff = none,

  // The recipes of the food that was taken off a menu, and was in oil that this dish had shared
  // before it was drained.
  pub readonly old_oil_recipes: BitSet = BitSet.new(),

  // Nothing is ruled out until the dish has been traced.
  pub readonly warnings: Warnings = Warnings { has_unchecked_label: true },
  pub readonly card: Card = :not_issued,
  pub readonly is_fried: Bool = false,  // in any part, as of its last trace
}
  // A card on the line says all that's known about its dish.
  claim if @card is :standing(printed) { printed.covers(@warnings) }

pub Dish is store.Row { old_oil_recipes as "drained_with" }

pub fn Dish.new(recipe: Id, name: Name, course: Course, leftovers: [Leftover]) -> Dish {
  Dish { recipe, name, course, leftovers }
}

pub fn Dish.inherit(edit self, leftover: Exposure) {
  claim @inherited.includes(leftover) and @inherited.includes(old @inherited)
  claim identical(self, Dish { ..old self, inherited: @inherited })

  @inherited.add_all(leftover)
}

// Nobody can tell a correction from a new recipe, so each leftover also has all that its recipe
// calls for now, and the substitutes for all that it's made of. `shared` is some of those recipes,
// which needn't be looked up again.
pub fn Dish.correct_leftovers(
  edit self,
  book: Cookbook,
  shared: Selection,
  in_force: Map<Text, Substitution>,
) {
  proved require book.has_filled(shared)
  claim @has_corrections(book, in_force) and @inherited.includes(old @inherited)
  claim identical(self, Dish { ..old self, inherited: @inherited })

  @inherited.add_all(@named_leftovers(book))
  @inherited.add_oil_substitutes(in_force)
  if @inherited.leftover_recipes.is_empty() { return }
  var others = copy @inherited.leftover_recipes
  others.remove_all(shared.numbers)
  var written = book.ingredients_of(others)
  written.add_all(shared.ingredients)
  written.add_all(@inherited.ingredients)
  @inherited.ingredients.add_all(as_cooked(written, in_force, @leftover_cooking()))
}

// The meals that its leftovers may have been cooked for.
pub fn Dish.leftover_meals(self) -> Span { @inherited.leftover_meals else all_meals }

pub fn Dish.leftover_cooking(self) -> Cooking {
  Cooking { meals: @leftover_meals(), cutoff: substitution.earlier_of(@cutoff, @inherited.cutoff) }
}

pub fn Dish.cooking(self, served_at: Meal) -> Cooking {
  Cooking { meals: served_at.alone(), cutoff: @cutoff }
}

// Takes in its recipe as it now stands. A dish that may have been cooked keeps what it had, and
// gains the substitutes for that too. `cutoff` is what a batch that was proposed for its menu now
// would have.
pub fn Dish.prepare(
  edit self,
  book: Cookbook,
  in_force: Map<Text, Substitution>,
  served_at: Meal,
  cutoff: Cutoff,
) {
  claim @knows_if_fried(book) and @is_prepared(book, in_force, served_at)
  claim identical(self, Dish {
    ..old self,
    is_fried: @is_fried,
    prepared: @prepared,
    cutoff: @cutoff,
  })

  makeup = book.makeup(@recipe)
  @is_fried = not makeup.fried.is_empty()
  @cutoff = @cutoff else cutoff
  if @cutoff is none { @prepared.clear() }
  var written = copy makeup.food.ingredients
  written.add_all(@prepared)
  @prepared.add_all(as_cooked(written, in_force, @cooking(served_at)))
}

// Whether it has all that its recipe calls for, and the substitutes for that and for all it has
// kept.
pub spec fn Dish.is_prepared(
  self,
  book: Cookbook,
  in_force: Map<Text, Substitution>,
  served_at: Meal,
) -> Bool {
  every written: Int {
    every number: Int {
      if (book.calls_for(@recipe, written) or @prepared.has(written))
          and is_cooked_for(written, number, in_force, @cooking(served_at)) {
        @prepared.has(number)
      }
    }
  }
}

pub spec fn Dish.is_prepared_as(self, was: Dish) -> Bool {
  @is_fried == was.is_fried and identical(@prepared, was.prepared) and @cutoff == was.cutoff
}

pub spec fn Dish.knows_if_fried(self, book: Cookbook) -> Bool {
  every fryer: FryerNumber {
    if book.goes_through(@recipe, fryer) { @is_fried }
  }
}

pub fn Dish.note_old_oil(edit self, recipes: BitSet) { @old_oil_recipes.add_all(recipes) }

// A trace can't take a correction through oil that has gone. Returns what the dish has gained.
pub fn Dish.correct_old_oil(
  edit self,
  was: Cookbook,
  now: Cookbook,
  in_force: Map<Text, Substitution>,
) -> Lot {
  claim identical(self, Dish { ..old self, exposure: @exposure })

  if @old_oil_recipes.is_empty() { return Lot {} }
  var added = now.ingredients_of(@old_oil_recipes)
  added.remove_all(was.ingredients_of(@old_oil_recipes))
  meals = @exposure.shared.meals else all_meals
  added.add_all(as_cooked(added, in_force, Cooking { meals, cutoff: @cutoff }))
  gained = Lot { ingredients: added, meals }
  @exposure.add_frying(added, gained)
  gained
}

// Whether anything can reach it from another meal.
pub fn Dish.is_fried_or_has_leftovers(self) -> Bool { @is_fried or not @leftovers.is_empty() }

// The recipes and the meals of the leftovers that it names.
pub fn Dish.named_leftovers(self, book: Cookbook) -> Exposure {
  claim every leftover in @leftovers {
    book.is_among(leftover.recipe, result.leftover_recipes)
      and result.spans(leftover.meal().alone())
  }

  var named = Exposure {
    leftover_recipes: book.numbers(@leftovers.map(each => copy each.recipe[..])),
  }

  for leftover in @leftovers { named.add_leftover_meals(leftover.meal().alone()) }
  named
}

// Whether a dish has the recipe and the meal of each leftover that it names, all that its
// leftovers' recipes call for, and the substitutes for all that they're made of.
pub spec fn Dish.has_corrections(self, book: Cookbook, in_force: Map<Text, Substitution>) -> Bool {
  (every leftover in @leftovers {
    book.is_among(leftover.recipe, @inherited.leftover_recipes)
      and @inherited.spans(leftover.meal().alone())
  })
    and every id: Text {
      every written: Int {
        every number: Int {
          if book.is_among(id, @inherited.leftover_recipes)
              and book.calls_for(id, written)
              and is_cooked_for(written, number, in_force, @leftover_cooking()) {
            @inherited.ingredients.has(number)
          }
        }
      }
    }
    and every kept: Int {
      every number: Int {
        if @leftovers.size > 0
            and @inherited.ingredients.has(kept)
            and is_cooked_for(kept, number, in_force, @leftover_cooking()) {
          @inherited.ingredients.has(number)
        }
      }
    }
}

// Whether this is the same dish as `was`, with no less from its leftovers and no new card.
pub spec fn Dish.continues(self, was: Dish) -> Bool {
  @recipe == was.recipe
    and @leftovers == was.leftovers
    and @inherited.includes(was.inherited)
    and (@card is not :standing(_) or @card == was.card)
}

// Takes in a new trace of the dish, and the labels as they are now. A dish that may already have
// been cooked keeps whatever has reached it before.
pub fn Dish.retrace(edit self, exposure: Exposure, pantry: Pantry, may_be_cooked: Bool) {
  claim @warnings == pantry.warnings(@exposure)
  claim every number: Int {
    @exposure.has(number)
      == (exposure.has(number) or (may_be_cooked and (old @exposure).has(number)))
  }

  claim @exposure.includes(exposure) and pantry.warns_of(@exposure, @warnings)
  claim if may_be_cooked { @exposure.includes(old @exposure) }
  claim if not may_be_cooked or exposure.includes_oil_origins(old @exposure) {
    exposure.includes_oil_origins(@exposure)
  }

  claim @continues(old self) and identical(@inherited, old @inherited) and @is_prepared_as(old self)

  // A trace never rewrites a card or puts one up, and leaves one up for as long as it's right.
  claim @card.last_printed() == (old @card).last_printed()
  claim (@card is :standing(_)) == (old @card is :standing(printed) and printed.covers(@warnings))

  var reached = copy exposure
  if may_be_cooked { reached.add_all(@exposure) }
  warnings = pantry.warnings(reached)
  if @card is :standing(printed) and not printed.covers(warnings) { @withdraw_card() }
  @exposure = reached
  @warnings = warnings
}

pub fn Dish.withdraw_card(edit self) {
  if @card.last_printed() is some(printed) { @card = :withdrawn(printed) }
}

pub fn Dish.issue_card(edit self) { @card = :standing(@warnings) }

// Issues a card that nobody has cleared, and so keeps every warning of the last one.
pub fn Dish.issue_emergency_card(edit self) {
  claim @card is :standing(printed) and printed.covers((old @card).last_printed() else Warnings {})

  @card = :standing(@warnings.merged_with(@card.last_printed() else Warnings {}))
}

// Gives a dish that's back on a menu the card that it had when it was taken off.
pub fn Dish.remember_card(edit self, printed: Warnings) { @card = :withdrawn(printed) }
