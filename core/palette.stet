// Light colors to put behind dark text.

pub data Rgb { red: u8, green: u8, blue: u8 }

// Every color but white whose channels are 110, 145, 180, 215 or 255, with at least one at 255. The
// most distinct come first, and each is at least two of those steps from the next.
const colors: [u32; 60] = [
  0xffd76e, 0x91d7ff, 0xffb4d7, 0x91ff91, 0x6e6eff, 0xff6eff,
  0xff6e6e, 0xb491ff, 0x91ffff, 0x6eb4ff, 0xffff6e, 0xff6eb4,
  0xffb491, 0xffd7d7, 0x6e91ff, 0xd7b4ff, 0xd7ffb4, 0xb46eff,
  0xff916e, 0xff91d7, 0xd7d7ff, 0x6effd7, 0xd76eff, 0xffb4ff,
  0xb4ffd7, 0xff91ff, 0xffd7ff, 0xd791ff, 0xffffd7, 0x916eff,
  0xff6ed7, 0xd7ff6e, 0xff91b4, 0x6eff6e, 0xb4b4ff, 0xd7ffff,
  0xff6e91, 0xffd7b4, 0x6effb4, 0xffb4b4, 0x9191ff, 0xff9191,
  0xffffb4, 0xffb46e, 0xb4ff6e, 0xb4ffb4, 0xb4d7ff, 0xffd791,
  0xd7ffd7, 0x91b4ff, 0xb4ff91, 0xb4ffff, 0xd7ff91, 0x6ed7ff,
  0xffff91, 0x91ff6e, 0x91ffb4, 0x6effff, 0x6eff91, 0x91ffd7,
]

// The table is gone through six times, a little lighter each time, and then the colors repeat.
pub fn rgb_of(color: Size) -> Rgb {
  channels = colors[color % colors.size].be_bytes()
  lighter = u8(color / colors.size % 6 * 2)
  Rgb {
    red: lightened(channels[1], lighter),
    green: lightened(channels[2], lighter),
    blue: lightened(channels[3], lighter),
  }
}

fn lightened(channel: u8, amount: u8) -> u8 {
  if channel == 255 { channel } else { channel + amount }
}

expect rgb_of(0) == Rgb { red: 255, green: 215, blue: 110 }

test "the first 360 colors are all different" {
  expect Set.of(List.filled_by(360, color => rgb_of(color))).size == 360
}
