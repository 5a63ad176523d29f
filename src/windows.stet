// The starts that a client accepts for their visit.

pub const max_window_length = 4h

// Unlike a span, it includes both of its ends.
pub data Window { earliest: Moment, latest: Moment }
  where earliest <= latest and latest - earliest <= max_window_length

pub fn Window.has(self, start: Moment) -> Bool { @earliest <= start <= @latest }
