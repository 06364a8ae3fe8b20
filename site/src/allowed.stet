// What a morning's screen offers. The server checks each request for itself.
import ../../src/sheets { Sheet }

// Whether the morning has been closed, and perhaps cleared since. One that's called off never is.
pub fn is_after_closing(sheet: Sheet) -> Bool { sheet.stage is :closed | :cleared }

// The latest morning can be corrected once it's closed, whatever the date.
fn takes_corrections(sheet: Sheet) -> Bool { sheet.is_latest and is_after_closing(sheet) }

// A morning from an earlier day is still being served if it was left open, but its food has gone.
fn is_serving_today(sheet: Sheet) -> Bool { sheet.stage is :serving and sheet.day == sheet.today }

pub fn may_tick(sheet: Sheet) -> Bool { sheet.stage is :serving or takes_corrections(sheet) }

pub fn may_tick_all(sheet: Sheet) -> Bool { sheet.stage is :serving }

pub fn may_give_up_or_put_back(sheet: Sheet) -> Bool { sheet.stage is :serving }

pub fn may_switch(sheet: Sheet) -> Bool { is_serving_today(sheet) }

pub fn may_hand_out(sheet: Sheet) -> Bool {
  sheet.stage is :serving | :closed and sheet.day == sheet.today
}

pub fn may_correct_cooked(sheet: Sheet) -> Bool {
  is_serving_today(sheet) or takes_corrections(sheet)
}
