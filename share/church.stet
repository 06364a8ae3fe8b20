// The settings that a coordinator chooses. Anyone may see them.
import json { Json }
import time { Date, TimeOfDay }

pub type ChurchName = Text
  where not it.is_blank() and it.char_count() <= 60, "Enter a name of up to 60 characters."

// From 1 for Monday to 7 for Sunday.
pub type Weekday = Int where 1 <= it <= 7
pub type Weekdays = List<Weekday> where 1 <= it.size <= 7, "Choose at least one day."

pub data Church {
  name: ChurchName = "Breakfast After Dawn Prayer",
  time_zone: Text = "Asia/Seoul",
  serves_at: TimeOfDay = TimeOfDay { hour: 6, minute: 30, second: 0, ms: 0 },
  weekdays: Weekdays = [1, 2, 3, 4, 5, 6, 7],
}

pub Church is Json

pub fn Church.serves_on(self, day: Date) -> Bool { @weekdays.has(day.weekday()) }
