import ./pipework { build }
import ./samples { Sketch }

test "a design's sites are those of its plant's joints" (sketch: Sketch) {
  design = sketch.design()
  listed = sites_of(design).map(site => site.tag())
  expect listed.sorted() == build(design).joints.map(joint => joint.site.tag()).sorted()
}
