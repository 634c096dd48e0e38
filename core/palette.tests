const white = Rgb { red: 255, green: 255, blue: 255 }

// The most that two colors differ by in red, green or blue.
fn distance(a: Rgb, b: Rgb) -> Int {
  max((Int(a.red) - b.red).abs(), max((Int(a.green) - b.green).abs(), (Int(a.blue) - b.blue).abs()))
}

test "any two of the first 60 colors can be told apart" {
  for color in 0..60 {
    for other in 0..color { expect distance(rgb_of(color), rgb_of(other)) >= 30 }
  }
}

// The colors come round again after 360.
test "every color is bright and light, and stands out from white and from the next" {
  for color in List.filled_by(720, n => n) + [(1 << 56) - 1] {
    rgb = rgb_of(color)
    channels = [rgb.red, rgb.green, rgb.blue]
    expect channels.has(255) and channels.all(channel => channel >= 110)
    expect distance(rgb, white) >= 30 and distance(rgb, rgb_of(color + 1)) >= 60
  }
}
