// What an instructor asks for in an outing, and how one is shown.

pub const max_stops = 8
