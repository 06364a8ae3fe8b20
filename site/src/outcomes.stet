// The words for what became of a breakfast.
import messages
import ../../share/menu { misses_to_rest }
import ../../src/record { Outcome }

pub fn outcome_name(outcome: Outcome) -> Text {
  match outcome {
    :waiting => say(:waiting)
    :collected => say(:collected)
    :given_up => say(:given_up)
    :missed => say(:missed)
    :called_off => say(:called_off)
  }
}

pub view OutcomeBadge(outcome: Outcome) {
  <span class="badge" class.success={outcome is :collected} class.warning={outcome is :missed}>
    {outcome_name(outcome)}
  </span>
}

// Draws nothing for someone who has no misses.
pub view MissesBadge(misses: Int) {
  if misses >= misses_to_rest {
    <span class="badge hue-4">{say(:resting)}</span>
  } else if misses > 0 {
    <span class="badge warning">{say(:misses(misses))}</span>
  }
}

table Say            | text: Literal? {
  waiting            | `Waiting`
  collected          | `Collected`
  given_up           | `Given up`
  missed             | `Missed`
  called_off         | `Kitchen closed`
  resting            | `Resting`
  misses(count: Int) | `{count, plural, one {Missed last time} other {Missed # in a row}}`
}

Say is translated
