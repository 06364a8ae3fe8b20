// Ann and Bo have each ordered porridge, and Cy has given up her rolls.
fn sample_morning() -> Morning {
  var morning = Morning { stage: :serving }
  morning.add_portion(:porridge, :waiting)
  morning.add_portion(:porridge, :waiting)
  morning.add_portion(:rolls, :given_up)
  morning
}

test "a portion is spare once it's given up, or uncollected at closing" {
  var morning = sample_morning()
  expect (morning.spare(:porridge), morning.spare(:rolls)) == (0, 1)
  morning.recount(:porridge, :waiting, :collected)
  expect morning.spare(:porridge) == 0
  morning.stage = :closed
  expect (morning.spare(:porridge), morning.spare(:rolls)) == (1, 1)
}

test "a spare that's been handed out can't be had again, by anyone" {
  var morning = sample_morning()
  morning.hand_out(:rolls)
  expect morning.hand_out(:rolls) fails _
  expect morning.remove_spare(:rolls) fails _
  expect morning.recount(:rolls, :given_up, each(:waiting, :collected)) fails _
}

test "a portion that's being kept for someone isn't handed out" {
  var morning = sample_morning()
  expect morning.hand_out(:porridge) fails _
  expect morning.remove_spare(:porridge) fails _
}

test "a latecomer gets their portion only while one is left" {
  var morning = Morning { ..sample_morning(), stage: :closed }
  morning.hand_out(:porridge)
  morning.recount(:porridge, :waiting, :collected)
  expect morning.recount(:porridge, :waiting, :collected) fails _
  morning.undo_hand_out(:porridge)
  morning.recount(:porridge, :waiting, :collected)
  expect morning.porridge == Batch { cooked: 2, collected: 2 }
  expect morning.undo_hand_out(:porridge) fails _
}
