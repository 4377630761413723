// The colors that tests look for. They're written out here, and not taken from the code that draws.
// A list of four has one for each hour, from dawn to midnight.

// A skater wears one of these, on the ice and in the charts.
pub const coats = ["#e2484d", "#14a08a", "#f29a1f", "#8f55e0", "#e8559f", "#2f7df0", "#5fa828"]

// The marks on the ice. A note is drawn in pencil, on a scrap of paper.
pub const crosses = ["#2c3c6c", "#17446c", "#2b2460", "#cfe2ff"]
pub const open_spots = ["#fffbf8", "#ffffff", "#fff0ee", "#7ba3d6"]
pub const note_paper = "#fff0b8"
pub const note_pencil = "#8a5a14"

// The supposition stands on a star, and a trial mark on a diamond.
pub const star = "#ffc21a"
pub const cross_on_star = "#3a2a7a"
pub const diamond = "#3a2a7a"
pub const cross_on_diamond = "#ffffff"

// The rings round a hint's spots, and round a mistake or two skaters who'd meet.
pub const hint_ring = "#1d5fe0"
pub const warning_ring = "#c81e3a"

// The faces of the signs. Only a chart dims one.
pub const unmet_signs = ["#ffab9e", "#ffd95e", "#cfa6ff", "#7fe6c8"]
pub const met_sign = "#f2f7f4"
pub const broken_sign = "#c81e3a"
pub const dimmed_sign = "#222e5c"
pub const unmet_numeral = "#231c3d"

// What a chart draws in colors of its own.
pub const chart_disk = "#3b5492"
pub const chart_open_spot = "#dbe7ff"
pub const chart_cross_or_dot = "#8497cc"
pub const chart_cursor = "#ffffff"
