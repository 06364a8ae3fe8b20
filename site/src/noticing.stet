// A tap that lands just after the screen has changed was aimed at what was there before.

const time_to_notice = 700ms

// Whether a value has changed too lately for the volunteer to have seen it. What it decides on the
// screen should take no presses meanwhile.
pub helper change_pause<T: Copy + Equal + Owned>(value: T) {
  var noticed = value

  pub live is_paused = value != @noticed

  task notice {
    run while @is_paused
    restart on value

    await sleep(time_to_notice)
    @noticed = value
  }

  // The volunteer made this change, so it needs no pause.
  pub fn skip_for(take expected: T) { @noticed = expected }
}
