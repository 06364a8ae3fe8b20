// What someone who isn't signed in sees in place of any screen that needs an account.
import icons { Icon }
import messages
import ../../src/door
import ./door_screen { SpareBoard }
import ./language { LanguageLink }
import ./sign_in { SignInForm }

pub view Welcome() {
  live board = Server.door.board()

  task live { await Server.follow_changes() }

  <div class="dawn welcome">
    <header>
      <span><Icon name={icons.sunrise}/>{@board?.church.name else ""}</span>
      <LanguageLink/>
    </header>
    <main>
      <div class="visitors">
        if @board is some(shown) { <SpareBoard board={shown}/> }
        <a href="/spare">{say(:full_screen)}</a>
      </div>
      <SignInForm/>
    </main>
  </div>
}

table Say     | text: Literal? {
  full_screen | `Show this on a screen of its own`
}

Say is translated
