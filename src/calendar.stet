// The church's days. Dawn in Seoul is still the day before in UTC, so no date comes from UTC.
import calls
import time { Date }
import tzdata
import ../share/span { Span }
import ./state { State }

pub fn today(db: State, now: Moment) -> Date {
  zone = tzdata.load(db.church.time_zone) else panic("only a known time zone is saved")
  zone.to_local(now).date
}

pub fn days_from(first: Date, count: Int) -> List<Date> {
  List.filled_by(count, i => first.plus_days(i) else panic("the calendar ends in the year 9999"))
}

// Returns the days of a span that someone is planning for, which has to be in the coming year.
pub fn days_ahead(span: Span, today: Date) -> List<Date> {
  if span.last < span.first {
    fail calls.invalid("The last day can't be before the first.")
  }

  if span.first < today { fail calls.invalid("That day has already passed.") }
  if time.days_between(today, span.last) > 366 {
    fail calls.invalid("Choose days within the coming year.")
  }

  span.first.through(span.last)
}
