// Ann and Bo have each ordered porridge, and Cy has given up her rolls.
fn sample_morning() -> Morning {
  var morning = Morning { stage: :serving }
  morning.add_portion(:porridge, :waiting)
  morning.add_portion(:porridge, :waiting)
  morning.add_portion(:rolls, :given_up)
  morning
}

test "a portion is spare once it's given up, or uncollected at closing" {
  var morning = sample_morning()
  expect (morning.spare(:porridge), morning.spare(:rolls)) == (0, 1)
  morning.recount(:porridge, :waiting, :collected)
  expect morning.spare(:porridge) == 0
  morning.stage = :closed
  expect (morning.spare(:porridge), morning.spare(:rolls)) == (1, 1)
}

test "a spare that's been handed out can't be had again, by anyone" {
  var morning = sample_morning()
  morning.hand_out(:rolls)
  expect morning.hand_out(:rolls) fails _
  expect morning.remove_spare(:rolls) fails _
  expect morning.recount(:rolls, :given_up, each(:waiting, :collected)) fails _
}

test "a portion that's being kept for someone isn't handed out" {
  var morning = sample_morning()
  expect morning.hand_out(:porridge) fails _
  expect morning.remove_spare(:porridge) fails _
}

test "only a late tick's refusal says to add one to what was cooked" {
  var morning = sample_morning()
  morning.hand_out(:rolls)
  expect morning.recount(:rolls, :given_up, each(:waiting, :collected)) fails e
    and e.message == "That portion has already gone to someone else."

  morning.stage = each(Stage.closed, Stage.cleared)
  for _ in 0..2 { morning.remove_spare(:porridge) }
  expect morning.recount(:porridge, :waiting, :collected) fails e
    and e.message.ends_with("If they did collect it, add one to what was cooked first.")
}

test "a latecomer gets their portion only while one is left" {
  var morning = Morning { ..sample_morning(), stage: :closed }
  morning.hand_out(:porridge)
  morning.recount(:porridge, :waiting, :collected)
  expect morning.recount(:porridge, :waiting, :collected) fails _
  morning.undo_hand_out(:porridge)
  morning.recount(:porridge, :waiting, :collected)
  expect morning.porridge == Batch { cooked: 2, collected: 2 }
  expect morning.undo_hand_out(:porridge) fails _
}
