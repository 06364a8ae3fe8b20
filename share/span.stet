import time { Date }

// Some days in a row, including both ends.
pub data Span { first: Date, last: Date }

// Joins each run of consecutive days. They have to be in order.
pub fn spans_of(days: [Date]) -> List<Span> {
  var spans = List<Span>()
  for day in days {
    if spans.last() is some(latest) and latest.last.plus_days(1) == day {
      spans[spans.size - 1].last = day
    } else {
      spans.push(Span { first: day, last: day })
    }
  }

  spans
}
