// Puts the game's facts into words.

pub fn clock(seconds: Int) -> Text { "{seconds / 60}:{(seconds % 60).zero_pad(2)}" }

expect clock(65) == "1:05"
