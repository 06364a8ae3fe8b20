// The church's days. Dawn in Seoul is still the day before in UTC, so no date comes from UTC.
import time { Date }
import tzdata
import ./state { State }

pub fn today(db: State, now: Moment) -> Date {
  zone = tzdata.load(db.church.time_zone) else panic("only a known time zone is saved")
  zone.to_local(now).date
}
