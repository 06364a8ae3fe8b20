import time

test "the day begins at midnight in the church's time zone" {
  var db = State {}
  midnight_in_seoul = time.parse("2027-03-01T15:00:00Z") else never
  expect "{today(db, midnight_in_seoul - 1s)}" == "2027-03-01"
  expect "{today(db, midnight_in_seoul)}" == "2027-03-02"
  db.church.time_zone = "America/Los_Angeles"
  expect "{today(db, midnight_in_seoul)}" == "2027-03-01"
}
