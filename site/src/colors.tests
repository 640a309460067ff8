// The colors that the page tests look for on the board, as 0xrrggbb. They're written out again
// here, so that a slip in the painting code's own colors can't pass.
pub const wallpaper = 0x1f4550
pub const paper = 0xfbf5e6
pub const pig = 0xfbdcdb
pub const rail = 0x23305c
pub const ribbon = 0xc2415d  // The guides and the keyboard's pen.
pub const glow = 0xffd23f    // A gap that's lit.
pub const alarm = 0xd1343f   // A stuck coin's countdown and its cross.

// A kind's tint is on its paths, its jar's label and its dot on a tag. Its shade is on its jar's
// lettering and the edge of a bold path.
pub const dime_tint = 0x3d93dc
pub const dime_shade = 0x17456f
pub const quarter_tint = 0x9a72dc
pub const quarter_shade = 0x472a7d
pub const quarter_face = 0xf1e9ff
pub const lone_quarter_path = 0xc5a4d9  // The paper shows through a single path.
