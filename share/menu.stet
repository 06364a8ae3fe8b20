// What the kitchen serves, and what can be ordered for a person.
import time

pub type Dish = porridge | rolls

pub table Dish.other(self) -> Dish {
  :porridge => :rolls
  :rolls    => :porridge
}

// A person's dish for each weekday from Monday on, or none for a day when they don't come.
pub type Week = List<Dish?> where it.size == 7

pub type Note = Text where it.char_count() <= 80, "Keep the note to 80 characters."

pub data Choices { week: Week = [none, none, none, none, none, none, none], note: Note = "" }

pub fn Choices.dish_on(self, day: time.Date) -> Dish? { @week[day.weekday() - 1] }

pub fn Choices.is_empty(self) -> Bool { @week.all(dish => dish is none) }

// An order rests after this many uncollected breakfasts in a row.
pub const misses_to_rest = 3
