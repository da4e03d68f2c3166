// The solid colors of the canvases, apart from the minerals' own. A gradient or a see-through shade
// is given where it's drawn.

// These are shared by the eyepiece, the maps and the poster.
pub const brass = "#d9b774"
pub const ivory = "#fff3d6"
pub const soot = "#14120f"
pub const chosen_outline = "#fff"
pub const unlabeled_ink: Literal = "#34312c"

// Bare glass is clear in plain light, and black between crossed filters.
pub const clear_glass = "#f1eee6"
pub const dark_glass = "#060608"

// The microscope.
pub const filter_edge = "#17140f"
pub const rim_edge = "#5d523c"
pub const rim_ticks = "#b39a66"

// The poster.
pub const poster_frame = "#6b5c3c"
pub const cream = "#f6ecd6"
pub const faded = "#a89f8e"
