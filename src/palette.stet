// The colors that more than one part of the picture uses.

pub const night_blue = "#0b1133"
pub const gold = "#ffd24d"
