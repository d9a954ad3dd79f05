// Which dialog is open over the landscape.
import ./hike

pub type Sheet = album | guidebook | help

pub var open: Sheet? = none

// A key that's let go inside a dialog may not be heard, so she stops walking first.
pub fn show(sheet: Sheet) {
  hike.halt()
  @open = sheet
}

pub fn close() { @open = none }
