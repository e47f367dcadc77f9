// How numbers and prizes' names are written, wherever on the screen they are.

// A prize's name gives way to numbers until it's down to this many columns.
pub const min_prize_name_width = 3

// A column of times or imbalances is at least as wide as "never".
pub const min_number_width = 5

pub fn ticks_text(ticks: Int?) -> Text {
  if ticks is some(count) { "{count}" } else { "never" }
}

pub fn tenths_text(tenths: Size) -> Text { "{tenths / 10}.{tenths % 10}" }

// A tab's width depends on where it's drawn, so it would put the numbers out of line.
pub fn without_tabs(name: Str) -> Text { name.replace("\t", " ") }
