expect not rests([])
expect not rests([:missed, :missed])
expect rests([:missed, :missed, :missed])
expect rests([:missed, :missed, :missed, :collected])
expect not rests([:missed, :collected, :missed, :missed])
expect not rests([:waiting, :missed, :missed])
expect not rests([:given_up, :missed, :called_off, :missed])
expect rests([:missed, :given_up, :missed, :called_off, :missed])

test "a day that was given up or called off changes nothing" (
  newer: List<Outcome>,
  older: List<Outcome>,
) {
  ignored: Outcome = each(:given_up, :called_off)
  expect misses_in_a_row(newer + [ignored] + older) == misses_in_a_row(newer + older)
}
