import locale
import messages
import time { Date }

// A day that's near enough to need no year, as in "Monday, Mar 1".
pub fn day_name(day: Date) -> Text {
  say(:day(locale.date(day, :weekday), locale.date(day, :month_and_day)))
}

table Say                        | text: Literal? {
  day(weekday: Text, date: Text) | `{weekday}, {date}`
}

Say is translated
