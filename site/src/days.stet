// How days are named and asked for.
import locale
import messages
import time { Date }
import ../../share/span { Span }
import ./layout { Field }

// A day that's near enough to need no year, as in "Monday, Mar 1".
pub fn day_name(day: Date) -> Text {
  say(:day(locale.date(day, :weekday), locale.date(day, :month_and_day)))
}

pub fn days_name(days: [Date]) -> Text {
  locale.list(days.map(day => locale.date(day, :month_and_day)))
}

pub fn span_name(span: Span) -> Text {
  (first, last) = (locale.date(span.first, :month_and_day), locale.date(span.last, :month_and_day))
  if span.first == span.last { first } else { say(:span(first, last)) }
}

// A form reads these as a Span.
pub view SpanFields(earliest: Date) {
  <div class="columns" style.--column-width="9rem">
    <Field
      label={say(:first)}
      name="first"
      type="date"
      min="{earliest}"
      value="{earliest}"
      required
    />
    <Field label={say(:last)} name="last" type="date" min="{earliest}" value="{earliest}" required/>
  </div>
}

table Say                        | text: Literal? {
  day(weekday: Text, date: Text) | `{weekday}, {date}`
  span(first: Text, last: Text)  | `{first} to {last}`
  first                          | `First day`
  last                           | `Last day`
}

Say is translated
