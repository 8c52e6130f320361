import ./samples { Sketch, roomy, roomy_link, with_jobs }

test "a link reads back as the design that it was made from" (sketch: Sketch, pattern: Pattern) {
  design = Design { ..sketch.design(), pattern }
  expect read_link(write_link(design)) == design
}

test "a link that's cut short or out of range is refused" {
  good = "ring_3_1200_2_50_700.600_single_V-CH1-5.V-F2-6_end"
  expect read_link(good) is not none
  for size in 0..good.size { expect read_link(good[..size]) is none }
  for (from, to) in [
    ("_3_", "_7_"), ("1200", "0"), ("700", "1.1.1.1.1.1"), ("700.600", ""), ("F2", "G2"),
  ] {
    expect read_link(good.replace(from, to)) is none
  }
}

test "a link keeps its jobs in their order" (sketch: Sketch) {
  design = sketch.at_work()
  expect read_link(write_link(design)) == design
}

test "the link to a plant with no jobs has no word for them" {
  expect write_link(roomy) == roomy_link and read_link(roomy_link) == roomy
}

fn link_with_jobs(word: Str) -> Text { roomy_link.replace("_end", "_{word}_end") }

test "a link is refused if it's cut short, or its jobs repeat, clash or aren't in its plant" {
  good = link_with_jobs("P1.CH1")
  expect read_link(good) == with_jobs(roomy, ["P1", "CH1"])
  for size in 0..good.size { expect read_link(good[..size]) is none }
  for jobs in ["CH1.P1.CH1", "CH1.P1.V-CH1-1", "V-CH1-1.CH1", "CH4", "P1.", "", "P1_CH1"] {
    expect (jobs, read_link(link_with_jobs(jobs))) == (jobs, none)
  }

  // The job is on a valve that has been taken out.
  expect read_link(roomy_link.replace("__", "_V-CH1-5_V-CH1-5_")) is none
}
