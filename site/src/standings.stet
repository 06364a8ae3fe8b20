// The picture and the words for where a person stands on a day, which the home screen's parts
// share.
import icons { Drawing, Icon }
import messages
import ../../src/overview { Overview, Standing }
import ./dishes { DishPicture }

// `no_breakfast` is drawn if they have no dish that day, and aren't resting.
pub view StandingPicture(standing: Standing, no_breakfast: Drawing = icons.calendar_off) {
  match standing {
    :ordered(dish) | :cooked(dish, _) => <DishPicture dish={dish}/>
    :resting => <Icon name={icons.moon}/>
    else => <Icon name={no_breakfast}/>
  }
}

pub fn has_portion_to_come(person: Overview) -> Bool {
  person.standing is :ordered(_) | :cooked(_, :waiting)
}

// Draws nothing unless one of these people is offered a switch.
pub view SwitchHint(people: [Overview]) {
  if people.any(person => person.standing is :cooked(_, :waiting)) { <p>{say(:switch_hint)}</p> }
}

// Returns a headline, and a sentence to go under it.
pub fn describe_closure(reason: Str) -> (Text, Text) {
  (say(:kitchen_closed), if reason.is_blank() { say(:never_a_miss) } else { Text(reason) })
}

table Say        | text: Literal? {
  switch_hint    | `You can switch to the other dish while one is spare.`
  kitchen_closed | `The kitchen is closed today`
  never_a_miss   | `That never counts as a miss.`
}

Say is translated
