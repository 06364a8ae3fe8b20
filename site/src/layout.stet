// What the screens share.
import avatar { Avatar }
import icons { Icon }
import messages
import router
import widgets/dialog
import widgets/toasts
import ../../share/church { Church }
import ../../src/account
import ../../src/setup
import ./language { LanguageLink }
import ./sign_in { SignInAgain }

// Goes around every screen.
pub view Layout(children: view()) {
  <title>{say(:app_name)}</title>
  if Server.session_ended { <SignInAgain/> }

  // An invisible screen keeps its typing and its scroll position.
  <div class.signed-out={Server.session_ended}>children()</div>
  <dialog.ConfirmDialog/>
  <toasts.ToastList/>

  // The last title wins, and the screen's may be private.
  if Server.session_ended { <title>{say(:sign_in_again)}</title> }
}

// Goes around the short screens that need no account.
pub view Plain(children: view()) in Layout { <main class="flow narrow">children()</main> }

// Goes around the screens that need an account.
pub view Shell(children: view()) in Layout {
  live name = await Server.account.my_name()
  live is_volunteer = await Server.account.is_volunteer()

  task live { await Server.follow_changes() }

  <div class="shell">
    <header>
      <a class="brand" href="/"><Icon name={icons.sunrise}/>{say(:short_name)}</a>
      <nav>
        <a href="/" aria-current={current_in("")}><Icon name={icons.soup}/>{say(:breakfast)}</a>
        <a href="/order" aria-current={current_in("order")}>
          <Icon name={icons.calendar_days}/>
          {say(:order)}
        </a>
        <a href="/household" aria-current={current_in("household")}>
          <Icon name={icons.users}/>
          {say(:household)}
        </a>
        <a href="/spare"><Icon name={icons.hand_platter}/>{say(:spares)}</a>
        if @is_volunteer {
          <a href="/kitchen" aria-current={current_in("kitchen")}>
            <Icon name={icons.cooking_pot}/>
            {say(:kitchen)}
          </a>
        }
      </nav>
      <div class="row">
        <LanguageLink/>
        <a class="account" href="/account" aria-label={say(:account)}>
          <Avatar name={@name}/>
          <span class="wide-only">{@name}</span>
        </a>
        // This waits for unfinished saves itself, and holds even if the tab is closed meanwhile.
        <button class="ghost small wide-only" on.click={Server.sign_out("/")}>
          {say(:sign_out)}
        </button>
      </div>
    </header>
    children()
  </div>
}

// Goes around the volunteers' screens.
pub view KitchenLayout(children: view()) in Shell {
  live is_coordinator = await Server.account.is_coordinator()
  live church = await Server.setup.church()

  <main class="flow">
    <nav class="sections" aria-label={say(:kitchen)}>
      <a href="/kitchen" aria-current={current_in("", depth: 1)}>{say(:today)}</a>
      <a href="/kitchen/plan" aria-current={current_in("plan", depth: 1)}>{say(:plan)}</a>
      <a href="/kitchen/orders" aria-current={current_in("orders", depth: 1)}>{say(:orders)}</a>
      <a href="/kitchen/history" aria-current={current_in("history", depth: 1)}>{say(:history)}</a>
      <a href="/kitchen/people" aria-current={current_in("people", depth: 1)}>{say(:people)}</a>
      if @is_coordinator {
        <a href="/kitchen/settings" aria-current={current_in("settings", depth: 1)}>
          {say(:settings)}
        </a>
      }
    </nav>
    if @is_coordinator and @church == Church {} {
      <p class="alert">{say(:not_set_up(@church.time_zone))}</p>
    }
    children()
  </main>
}

// Returns a link's `aria-current`, given one part of its path.
fn current_in(section: Str, depth: Int = 0) -> Str? {
  if (router.segments().get(depth) else "") == section { "page" } else { none }
}

// An input and its label. If what's typed is refused, Stet puts the reason after the label, inside
// the div.
pub view Field(label: Str, ...input) {<div><label>{label} <input .../></label></div>}

table Say                | text: Literal? {
  app_name               | `Breakfast After Dawn Prayer`
  short_name             | `Dawn Breakfast`
  order                  | `My order`
  household              | `Household`
  kitchen                | `Kitchen`
  today                  | `Today`
  spares                 | `Spares`
  breakfast              | `Breakfast`
  plan                   | `Plan`
  orders                 | `Orders`
  history                | `History`
  people                 | `People`
  not_set_up(zone: Text) | `Give your church's name and time zone in Settings. For now, each day begins at midnight in {zone}.`
  account                | `Your account`
  settings               | `Settings`
  sign_out               | `Sign out`
  sign_in_again          | `Sign in again`
}

Say is translated
