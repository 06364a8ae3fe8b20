// Tells a member that an order of their household is resting, or is on its way there.
import icons { Icon }
import messages
import widgets/toasts
import ../../share/menu { misses_to_rest }
import ../../src/orders
import ../../src/overview { Overview }
import ./days { days_name }

pub view RestNotice(person: Overview) {
  live (name, days) = (copy person.name, days_name(person.missed))
  live left = misses_to_rest - person.missed.size

  if person.is_resting {
    <div class="rest-notice resting">
      <Icon name={icons.moon}/>
      if person.is_relative {
        <div><h2>{say(:theirs_resting(@name))}</h2><p>{say(:why_theirs_resting(@days))}</p></div>
      } else {
        <div><h2>{say(:resting)}</h2><p>{say(:why_resting(@days))}</p></div>
      }
      <button
        class="primary"
        on.click={
          await Server.orders.resume(person_id: person.person_id)
          toasts.show(
            if person.is_relative { say(:theirs_resumed(@name)) } else { say(:resumed) },
            kind: :success,
          )
        }
      >
        if person.is_relative { {say(:resume_theirs(@name))} } else { {say(:resume)} }
      </button>
    </div>
  } else if not person.missed.is_empty() {
    <div class="rest-notice">
      <span class="marks" aria-hidden="true">
        for i in 0..misses_to_rest { <i class.missed={i < person.missed.size}></i> }
      </span>
      <div>
        <p>
          if person.is_relative {
            {say(:their_warning(@name, @days, @left))}
          } else {
            {say(:warning(@days, @left))}
          }
        </p>
      </div>
    </div>
  }
}

table Say                        | text: Literal? {
  resting                        | `Your order is resting`
  why_resting(days: Text)        | `Your breakfast wasn't collected on {days}, so we've stopped cooking it. We'd love to see you again.`
  resume                         | `Resume my order`
  resumed                        | `Welcome back. We're cooking for you again.`
  warning(days: Text, left: Int) | `We missed you on {days}. {left, plural, one {After one more miss} other {After # more misses}} in a row, your order will rest. A portion that you give up doesn't count.`
  theirs_resting(name: Text)     | `{name}'s order is resting`
  why_theirs_resting(days: Text) | `Their breakfast wasn't collected on {days}, so we've stopped cooking it.`
  resume_theirs(name: Text)      | `Resume {name}'s order`
  theirs_resumed(name: Text)     | `We're cooking for {name} again.`
  their_warning(name: Text, days: Text, left: Int) | `We missed {name} on {days}. {left, plural, one {After one more miss} other {After # more misses}} in a row, their order will rest. A portion that you give up doesn't count.`
}

Say is translated
