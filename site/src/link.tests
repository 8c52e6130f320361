import ./samples { Sketch }

test "a link reads back as the design that it was made from" (sketch: Sketch, pattern: Pattern) {
  design = Design { ..sketch.design(), pattern }
  expect read_link(write_link(design)) == design
}

test "a link that's cut short or out of range is refused" {
  good = "ring_3_1200_2_50_700.600_single_V-CH1-5.V-F2-6_end"
  expect read_link(good) is not none
  for size in 0..good.size { expect read_link(good[..size]) is none }
  for (from, to) in [
    ("_3_", "_7_"), ("1200", "0"), ("700", "1.1.1.1.1.1"), ("700.600", ""), ("F2", "G2"),
  ] {
    expect read_link(good.replace(from, to)) is none
  }
}
