// Which dialog is open over the range, if any.
pub type Sheet = scorecard | help

pub var shown: Sheet? = none

pub fn open(sheet: Sheet) { @shown = sheet }
pub fn close() { @shown = none }
