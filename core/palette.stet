// Light colors to put behind dark text.

pub data Rgb { red: u8, green: u8, blue: u8 }

// Each hue is about a golden angle past the last, so that colors with close numbers look different.
// Three shades take turns, which helps to tell apart the hues that come round again.
pub fn rgb_of(color: Size) -> Rgb {
  hue = (50 + color % 360 * 137) % 360
  darkest = [110, 150, 190][color % 3]
  Rgb {
    red: channel(hue, 0, darkest),
    green: channel(hue, 120, darkest),
    blue: channel(hue, 240, darkest),
  }
}

// A channel is full within 60 degrees of its own hue, and fades over the next 60.
fn channel(hue: Int, own_hue: Int, darkest: Int) -> u8 {
  turn = (hue - own_hue).abs()
  fade = (min(turn, 360 - turn) - 60).clamp(0, 60)
  u8(255 - (255 - darkest) * fade / 60)
}

expect rgb_of(0) == Rgb { red: 255, green: 231, blue: 110 }

test "the first 360 colors are all different" {
  expect Set.of(List.filled_by(360, color => rgb_of(color))).size == 360
}
