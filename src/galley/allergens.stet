// Allergens, and the warnings that a label or a card gives about them.

import json

// The 14 that UK and EU labels have to declare.
pub type Allergen =
  | celery
  | crustaceans
  | eggs
  | fish
  | gluten
  | lupin
  | milk
  | molluscs
  | mustard
  | peanuts
  | sesame
  | soya
  | sulphites
  | tree_nuts

pub data Warnings is json.Json {
  contains: List<Allergen> = [],
  may_contain: List<Allergen> = [],
  has_unchecked_label: Bool = false,  // If so, no allergen can be ruled out.
}

// Lists each allergen once and in a fixed order, so that warnings that say the same are equal.
pub fn warnings_of(
  contains: [Allergen],
  may_contain: [Allergen],
  has_unchecked_label: Bool,
) -> Warnings {
  claim every allergen: Allergen { result.contains.has(allergen) == contains.has(allergen) }
  claim every allergen: Allergen {
    result.names(allergen) == (contains.has(allergen) or may_contain.has(allergen))
  }

  claim result.has_unchecked_label == has_unchecked_label

  Warnings {
    contains: Allergen.all.filter(allergen => contains.has(allergen)),
    may_contain: Allergen.all.filter(
      allergen => may_contain.has(allergen) and not contains.has(allergen)
    ),
    has_unchecked_label,
  }
}

pub fn Warnings.names(self, allergen: Allergen) -> Bool {
  claim result == (@contains + @may_contain).has(allergen)

  @contains.has(allergen) or @may_contain.has(allergen)
}

pub fn Warnings.is_free_of(self, allergen: Allergen) -> Bool {
  claim if @has_unchecked_label { not result }
  claim if @contains.has(allergen) or @may_contain.has(allergen) { not result }

  not @has_unchecked_label and not @names(allergen)
}

// Whether these warnings say all that `other` does, and at least as strongly.
pub fn Warnings.covers(self, other: Warnings) -> Bool {
  // Nobody is told that food is safe when `other` would have kept them from it.
  claim if result {
    every allergen: Allergen {
      if @is_free_of(allergen) { other.is_free_of(allergen) }
    }
  }

  // No "contains" is softened, and no allergen goes unnamed.
  claim if result {
    every allergen: Allergen {
      (if other.contains.has(allergen) { @contains.has(allergen) })
        and (if other.may_contain.has(allergen) {
          @contains.has(allergen) or @may_contain.has(allergen)
        })
    }
  }

  claim if result and other.has_unchecked_label { @has_unchecked_label }

  other.contains.all(allergen => @contains.has(allergen))
    and other.may_contain.all(allergen => @names(allergen))
    and (@has_unchecked_label or not other.has_unchecked_label)
}

pub fn Warnings.merged_with(self, other: Warnings) -> Warnings {
  claim result.covers(self) and result.covers(other)

  warnings_of(
    @contains + other.contains,
    @may_contain + other.may_contain,
    @has_unchecked_label or other.has_unchecked_label,
  )
}

// Warnings as people read them, with every allergen in exactly one of the lists.
pub data Declaration is json.Json {
  contains: List<Allergen>,
  may_contain: List<Allergen>,
  unknown: List<Allergen>,
  free_from: List<Allergen>,
}

pub fn Warnings.declaration(self) -> Declaration {
  claim result.contains == @contains and result.may_contain == @may_contain
  claim every allergen: Allergen { result.free_from.has(allergen) == @is_free_of(allergen) }
  claim if @has_unchecked_label { result.free_from.is_empty() }
  claim every allergen: Allergen {
    result.unknown.has(allergen) == (@has_unchecked_label and not @names(allergen))
  }

  unnamed = Allergen.all.filter(allergen => not @names(allergen))
  Declaration {
    contains: @contains,
    may_contain: @may_contain,
    unknown: if @has_unchecked_label { unnamed } else { [] },
    free_from: if @has_unchecked_label { [] } else { unnamed },
  }
}

// Whether someone who reads this is told all that `known` says, and is promised nothing more.
pub spec fn Declaration.warns_of(self, known: Warnings) -> Bool {
  every allergen: Allergen {
    is_named = @contains.has(allergen) or @may_contain.has(allergen)
    (if known.contains.has(allergen) { @contains.has(allergen) })
      and (if known.may_contain.has(allergen) { is_named })
      and (if known.has_unchecked_label { is_named or @unknown.has(allergen) })
      and (if @free_from.has(allergen) { known.is_free_of(allergen) })
  }
}
