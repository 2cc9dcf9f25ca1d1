// When a meal is served, by the platform's own calendar.
import json { Json }
import time { Date }

// The hour only puts a day's sittings in order. It's part of a menu's stored key.
pub table Sitting | hour: Int {
  breakfast       | 6
  lunch           | 12
  dinner          | 18
  night           | 24
}

pub Sitting is Json

pub data Meal is Json { date: Date, sitting: Sitting }

// Keys sort in the order that meals are served.
pub type MealKey = (Date, Int)

pub fn Meal.key(self) -> MealKey { (@date, @sitting.hour) }

// Two meals and all those between them. A missing bound sets no limit.
pub data Span is Json { from: Meal? = none, until: Meal? = none } where is_in_order(from, until)

pub const all_meals = Span {}

pub fn is_in_order(from: Meal?, until: Meal?) -> Bool {
  if from is some(first) and until is some(last) { first.key() <= last.key() } else { true }
}

pub fn Meal.alone(self) -> Span { Span { from: self, until: self } }

pub fn Span.has(self, served_at: Meal) -> Bool {
  claim result == ((@from else served_at).key() <= served_at.key() <= (@until else served_at).key())

  is_in_order(@from, served_at) and is_in_order(served_at, @until)
}

pub fn Span.starts_after(self, served_at: Meal) -> Bool { not is_in_order(@from, served_at) }

pub fn Span.has_any(self, other: Span) -> Bool {
  claim every served_at: Meal {
    if @has(served_at) and other.has(served_at) { result }
  }

  is_in_order(@from, other.until) and is_in_order(other.from, @until)
}

pub fn Span.has_all(self, other: Span) -> Bool {
  claim every served_at: Meal {
    if result and other.has(served_at) { @has(served_at) }
  }

  (@from is none or (other.from is not none and is_in_order(@from, other.from)))
    and (@until is none or (other.until is not none and is_in_order(other.until, @until)))
}

// The shortest span that has all of both.
pub fn Span.joined_with(self, other: Span) -> Span {
  claim result.has_all(self) and result.has_all(other)

  starts_first = @from is none or (other.from is not none and is_in_order(@from, other.from))
  ends_last = @until is none or (other.until is not none and is_in_order(other.until, @until))
  Span {
    from: if starts_first { @from } else { other.from },
    until: if ends_last { @until } else { other.until },
  }
}

// The meals that are in both.
pub fn Span.shared_with(self, other: Span) -> Span? {
  if not @has_any(other) { return none }
  whole = @joined_with(other)
  Span {
    from: if whole.from == @from { other.from } else { @from },
    until: if whole.until == @until { other.until } else { @until },
  }
}
