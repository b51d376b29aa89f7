import ./helpers { Reply, night_after }

test "a record reads back, however far the night got" (
  seed: Int,
  replies: [Reply; 8],
  before: Seal,
) {
  hours = each(0..=8)
  written = Record.of(night_after(seed, replies[..hours]))
  expect (written is :dawn(_)) == (hours == 8)
  expect decode(written.encode("a", before), "a", before)?.0 == written
}

test "a record is refused if it's cut short or added to, or if any bit of it changes" {
  shift = night_after(14, List.filled(each(2, 8), Reply.appeal))
  contents = Record.of(shift).encode("a", 0).into_bytes()
  expect decode(contents + ['\n'], "a", 0) is none
  for at in 0..contents.size {
    expect decode(contents[..at], "a", 0) is none
    for bit in 0..8 {
      var changed = copy contents
      changed[at] ^= u8(1 << bit)
      expect decode(changed, "a", 0) is none
    }
  }
}

test "a record is refused under another name, or after another night" {
  contents = Record.of(Night(14)).encode("a", 7)
  expect decode(contents, "b", 7) is none and decode(contents, "a", 8) is none
}
