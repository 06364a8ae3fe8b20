// People at the counter can see any list that's left on a screen, so this keeps misses off it until
// a volunteer asks.
import ../../src/sheets { Sheet }
import ./allowed { is_after_closing }

// Whether one screen's list is folded away. After closing, visitors come to the counter for spares,
// and even an empty box shows a miss. The date makes no difference, since a screen may be left
// there overnight.
pub helper list_fold(sheet: Sheet) {
  var is_asked_for = false
  pub live can_fold = is_after_closing(sheet)
  pub live is_folded = @can_fold and not @is_asked_for

  // A shorter page would scroll back, and take "Hand out a spare" from under the next press.
  pub var keeps_height = false

  pub fn toggle() { @is_asked_for = not @is_asked_for }

  // Whoever is being handed a spare is standing at the screen.
  pub fn close_for_hand_out() {
    if @is_asked_for { @keeps_height = true }
    @is_asked_for = false
  }
}

// Earlier misses are only on a list that folds, or that's for a day to come. Time passing can only
// take them away.
pub fn shows_misses(sheet: Sheet) -> Bool {
  if is_after_closing(sheet) { return sheet.is_latest or sheet.day >= sheet.today }
  sheet.stage is :planned and sheet.day > sheet.today
}
