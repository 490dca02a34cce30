// The window sizes that the layout is tested at, in pixels.

// The style sheets change the layout at 22, 30, 42, 48, 52, 60 and 73rem. The shed and the stall go
// by their own widths, and change in a window of a little under 700.
const changes = [352, 480, 672, 768, 832, 960, 1168]
const usual_widths = [320, 344, 360, 390, 430, 640, 700, 1024, 1280, 1920]

// These lie on both sides of each change.
pub const widths = (changes.flat_map(width => [width - 1, width]) + usual_widths).sorted()

// These are for tests that scroll. They lie on both sides of where the pairs stick to the window's
// foot, from 768 by 576, and of where the book moves beside them, at 1168.
pub const windows = [
  (320, 568), (390, 1900), (767, 1024), (768, 575), (768, 576), (768, 1300), (768, 1400),
  (1167, 576), (1167, 900), (1167, 1200), (1168, 576), (1168, 700),
]
