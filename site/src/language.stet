import icons { Icon }
import locale

// Switches between Korean and English. The device remembers the choice, and until it's made, the
// browser's own language decides.
pub view LanguageLink() {
  if locale.language() == "ko" {
    <a class="language" href="?lang=en" lang="en"><Icon name={icons.globe}/>"English"</a>
  } else {
    <a class="language" href="?lang=ko"><Icon name={icons.globe}/>"Korean"</a>
  }
}
