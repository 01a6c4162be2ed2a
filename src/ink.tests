// How light a gray printer makes a color such as #b3261e or #fff, from 0 to 255.
fn gray(color: Str) -> Int {
  digits = color.bytes[1..]
  channels = digits.chunks(digits.size / 3).map(chunk => {
    value = Int(chunk.parse_digits(16) else panic("{color} isn't a color"))
    if chunk.size == 1 { value * 17 } else { value }
  })

  (299 * channels[0] + 587 * channels[1] + 114 * channels[2]) / 1000
}

test "in gray, each shade is clearly darker than the one before, and its lettering stands out" {
  grays = Shade.all.map(each => gray(each.fill))
  for at in 1..grays.size { expect grays[at - 1] - grays[at] >= 25 }
  for each in Shade.all { expect (gray(each.fill) - gray(each.lettering)).abs() >= 120 }
}
