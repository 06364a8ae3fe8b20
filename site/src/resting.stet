// Tells a member that their order is resting, or is on its way there.
import icons { Icon }
import messages
import time { Date }
import widgets/toasts
import ../../share/menu { misses_to_rest }
import ../../src/orders
import ./days { days_name }

pub view RestNotice(missed: List<Date>, is_resting: Bool) {
  live days = days_name(missed)

  if is_resting {
    <div class="rest-notice resting">
      <Icon name={icons.moon}/>
      <div><h2>{say(:resting)}</h2><p>{say(:why_resting(@days))}</p></div>
      <button
        class="primary"
        on.click={
          await Server.orders.resume()
          toasts.show(say(:resumed), kind: :success)
        }
      >
        {say(:resume)}
      </button>
    </div>
  } else if not missed.is_empty() {
    <div class="rest-notice">
      <span class="marks" aria-hidden="true">
        for i in 0..misses_to_rest { <i class.missed={i < missed.size}></i> }
      </span>
      <div><p>{say(:warning(@days, misses_to_rest - missed.size))}</p></div>
    </div>
  }
}

table Say                        | text: Literal? {
  resting                        | `Your order is resting`
  why_resting(days: Text)        | `Your breakfast wasn't collected on {days}, so we've stopped cooking it. We'd love to see you again.`
  resume                         | `Resume my order`
  resumed                        | `Welcome back. We're cooking for you again.`
  warning(days: Text, left: Int) | `We missed you on {days}. {left, plural, one {After one more miss} other {After # more misses}} in a row, your order will rest. A portion that you give up doesn't count.`
}

Say is translated
