// The name and the picture of each dish.
import messages
import ../../share/menu { Dish }

pub fn dish_name(dish: Dish) -> Text {
  match dish {
    :porridge => say(:porridge)
    :rolls => say(:rolls)
  }
}

pub fn switch_label(new_dish: Dish) -> Text {
  match new_dish {
    :porridge => say(:to_porridge)
    :rolls => say(:to_rolls)
  }
}

// It's as wide as the text is high, and is hidden from screen readers, so draw the name beside it.
pub view DishPicture(dish: Dish) {
  <svg class="dish" viewBox="0 0 64 64" aria-hidden="true">
    match dish {
      :porridge => <Bowl/>
      :rolls => <Rolls/>
    }
  </svg>
}

view Bowl() {
  <path class="steam" d="M22 19c-4-5 4-7 0-12M32 17c-4-5 4-7 0-12M42 19c-4-5 4-7 0-12"/>
  <rect x="23" y="53" width="18" height="6" rx="2" fill="#5d8f80"/>
  <path d="M4 32h56c0 15-11 24-28 24S4 47 4 32z" fill="#7fb3a2"/>
  <ellipse cx="32" cy="32" rx="28" ry="8" fill="#a9cfc2"/>
  <ellipse cx="32" cy="32.5" rx="24" ry="6" fill="#fdf6e3"/>
  <circle cx="27" cy="32" r="1.8" fill="#e8833a"/>
  <circle cx="33" cy="30.5" r="1.6" fill="#5b9a45"/>
  <circle cx="37" cy="33.5" r="1.8" fill="#e8b93a"/>
}

view Rolls() {
  <g transform="translate(42 23) scale(.9)"><Slice/></g>
  <g transform="translate(23 40)"><Slice/></g>
}

view Slice() {
  <circle r="20" fill="#26382e" stroke="#587060"/>
  <circle r="16" fill="#fdf6e3"/>
  <rect x="-8" y="-8" width="7.5" height="7.5" rx="1.5" fill="#f0c230"/>
  <rect x="0.5" y="-8" width="7.5" height="7.5" rx="3" fill="#5b9a45"/>
  <rect x="-8" y="0.5" width="7.5" height="7.5" rx="3" fill="#e8833a"/>
  <rect x="0.5" y="0.5" width="7.5" height="7.5" rx="1.5" fill="#e58f8f"/>
}

table Say     | text: Literal? {
  porridge    | `Rice porridge`
  rolls       | `Seaweed rolls`
  to_porridge | `Switch to porridge`
  to_rolls    | `Switch to rolls`
}

Say is translated
