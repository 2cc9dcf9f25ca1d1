// An ingredient is one product, with the label that's on its package.
import error
import json
import server/store
import ./allergens { Allergen, Warnings }
import ./ids { Name }

pub const max_ingredients = 5_000

// Ingredients are numbered as they're first recorded, so that a trace can keep sets of them as
// bits. They're never removed, since they may live on in a leftover or in a fryer's oil.
pub type Number = Int where 0 <= it < max_ingredients

pub data Label is json.Json { name: Name, contains: List<Allergen>, may_contain: List<Allergen> }

pub type Ingredient {
  pub readonly number: Number,
  pub readonly label: Label,
  pub readonly revision: Int,
  pub readonly is_checked: Bool,
  recorded_by: Text,
  confirmed: List<Allergen>,  // what the label named when it was last checked
}

pub Ingredient is store.Row

pub fn Ingredient.new(number: Number, label: Label, recorded_by: Str) -> Ingredient {
  claim not result.is_checked

  Ingredient { number, label, revision: 1, is_checked: false, recorded_by, confirmed: [] }
}

pub fn Ingredient.warnings(self) -> Warnings {
  claim every allergen: Allergen {
    result.is_free_of(allergen) == (@is_checked and not @label.names(allergen))
  }

  claim every allergen: Allergen {
    result.contains.has(allergen) == @label.contains.has(allergen)
  }

  allergens.warnings_of(@label.contains, @label.may_contain, not @is_checked)
}

// Whether food's warnings pass on this label. Only shared oil may soften a "contains".
pub spec fn Ingredient.is_warned_of(self, warnings: Warnings, is_made_of_it: Bool) -> Bool {
  (@is_checked or warnings.has_unchecked_label) and every allergen: Allergen {
    (if @label.names(allergen) { warnings.names(allergen) })
      and (if is_made_of_it and @label.contains.has(allergen) { warnings.contains.has(allergen) })
  }
}

pub fn Label.names(self, allergen: Allergen) -> Bool {
  claim result == (@contains + @may_contain).has(allergen)

  @contains.has(allergen) or @may_contain.has(allergen)
}

// Food that was made under the old label may still be about, so an allergen that a check confirmed
// has to stay. A product that no longer has it is a new ingredient.
pub fn Ingredient.relabel(edit self, label: Label, recorded_by: Str) {
  claim if @is_checked { @label == old @label and old @is_checked }
  claim if old @is_checked { @warnings().covers((old self).warnings()) }

  if label == @label { return }
  if not @confirmed.all(allergen => label.names(allergen)) {
    fail error.conflict(
      "a label that was checked can't lose an allergen, so record a new ingredient and substitute it",
      code: "allergen_dropped",
    )
  }

  self = Ingredient { ..self, label, revision: @revision + 1, is_checked: false, recorded_by }
}

// Records that someone has compared this revision of the label with the package.
pub fn Ingredient.check_label(edit self, revision: Int, checked_by: Str) {
  claim succeeds == (revision == old @revision and checked_by != old @recorded_by)
  claim @is_checked == (succeeds or old @is_checked) and @label == old @label

  if revision != @revision {
    fail error.conflict("the label has changed", code: "stale_revision")
  }

  if checked_by == @recorded_by {
    fail error.conflict("someone else has to check a label that you recorded", code: "same_person")
  }

  @is_checked = true
  @confirmed = @label.contains + @label.may_contain
}
