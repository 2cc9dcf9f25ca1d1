// When a meal is served, by the platform's own calendar.
import json { Json }
import time { Date }

// The hour only puts a day's sittings in order. It's part of a menu's stored key.
pub table Sitting | hour: Int {
  breakfast       | 6
  lunch           | 12
  dinner          | 18
  night           | 24
}

pub Sitting is Json

pub data Meal is Json { date: Date, sitting: Sitting }

// Keys sort in the order that meals are served.
pub type MealKey = (Date, Int)

pub fn Meal.key(self) -> MealKey { (@date, @sitting.hour) }
