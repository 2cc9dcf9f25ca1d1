// An ingredient is one product, with the label that's on its package.
import error
import json
import server/store
import ./allergens { Allergen, Warnings }
import ./ids { Name }

pub const max_ingredients = 5_000

// Ingredients are numbered as they're first recorded, so that a trace can keep sets of them as
// bits. They're never removed, since they may live on in a leftover or in a fryer's oil.
pub type Number = Int where 0 <= it < max_ingredients

pub data Label is json.Json { name: Name, contains: List<Allergen>, may_contain: List<Allergen> }

pub type Ingredient {
  pub readonly number: Number,
  pub readonly label: Label,
  pub readonly revision: Int,
  pub readonly is_checked: Bool,
  recorded_by: Text,
  confirmed: Warnings,  // what the label said when it was last checked
}
  claim if @is_checked { @confirmed == @label.warnings() }

pub Ingredient is store.Row {
  version = 2

  // Version 1 didn't say how strongly an allergen was confirmed, so this goes by the label.
  fn upgrade(take old: IngredientV1) -> Ingredient {
    IngredientV1 { number, label, revision, is_checked, recorded_by, confirmed: named } = take old
    confirmed = if is_checked {
      label.warnings()
    } else {
      allergens.warnings_of(named.filter(allergen => label.contains.has(allergen)), named, false)
    }

    Ingredient { number, label, revision, is_checked, recorded_by, confirmed }
  }
}

data IngredientV1 {
  number: Number,
  label: Label,
  revision: Int,
  is_checked: Bool,
  recorded_by: Text,
  confirmed: List<Allergen>,
}

pub IngredientV1 is store.Row

pub fn Ingredient.new(number: Number, label: Label, recorded_by: Str) -> Ingredient {
  claim not result.is_checked

  Ingredient { number, label, revision: 1, is_checked: false, recorded_by, confirmed: Warnings {} }
}

pub fn Ingredient.warnings(self) -> Warnings {
  claim every allergen: Allergen {
    result.is_free_of(allergen) == (@is_checked and not @label.names(allergen))
  }

  claim every allergen: Allergen {
    result.contains.has(allergen) == @label.contains.has(allergen)
  }

  allergens.warnings_of(@label.contains, @label.may_contain, not @is_checked)
}

// Whether food's warnings pass on this label. Only shared oil may soften a "contains".
pub spec fn Ingredient.is_warned_of(self, warnings: Warnings, is_made_of_it: Bool) -> Bool {
  (@is_checked or warnings.has_unchecked_label) and every allergen: Allergen {
    (if @label.names(allergen) { warnings.names(allergen) })
      and (if is_made_of_it and @label.contains.has(allergen) { warnings.contains.has(allergen) })
  }
}

// What a label says, if it's taken at its word.
pub fn Label.warnings(self) -> Warnings { allergens.warnings_of(@contains, @may_contain, false) }

pub fn Label.names(self, allergen: Allergen) -> Bool {
  claim result == (@contains + @may_contain).has(allergen)

  @contains.has(allergen) or @may_contain.has(allergen)
}

// Food that was made under the old label may still be about, so an allergen that a check confirmed
// has to stay, and as strongly. A product that has less of it is a new ingredient.
pub fn Ingredient.relabel(edit self, label: Label, recorded_by: Str) {
  claim if @is_checked { @label == old @label and old @is_checked }
  claim if old @is_checked { @warnings().covers((old self).warnings()) }
  claim @confirmed == old @confirmed
    and (@label == old @label or @label.warnings().covers(@confirmed))

  if label.name == @label.name and label.warnings() == @label.warnings() { return }
  if not label.warnings().covers(@confirmed) {
    fail error.conflict(
      "a label that was checked can't lose or soften a warning, so record a new ingredient and substitute it",
      code: "allergen_dropped",
    )
  }

  self = Ingredient { ..self, label, revision: @revision + 1, is_checked: false, recorded_by }
}

// Records that someone has compared this revision of the label with the package.
pub fn Ingredient.check_label(edit self, revision: Int, checked_by: Str) {
  claim succeeds == (revision == old @revision and checked_by != old @recorded_by)
  claim @is_checked == (succeeds or old @is_checked) and @label == old @label

  if revision != @revision {
    fail error.conflict("the label has changed", code: "stale_revision")
  }

  if checked_by == @recorded_by {
    fail error.conflict("someone else has to check a label that you recorded", code: "same_person")
  }

  @is_checked = true
  @confirmed = @label.warnings()
}
