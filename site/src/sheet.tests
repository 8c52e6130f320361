import ./pipework { build, pipes_along }
import ./samples { sound }

test "the pipe that closes a ring goes round its end" {
  from = Tee { unit: :cooler(2, 1), end: :inlet }
  to = Tee { unit: :cooler(1, 1), end: :inlet }
  expect path_through(Sheet(sound).pipe_line(from, to)) == "M870 204L900 204L900 464L654 464"
}

// Every straight length of pipe on a sheet, apart from the arms of its tees.
fn straights(design: Design) -> List<Frame> {
  sheet = Sheet(design)
  var lines = Main.all
    .flat_map(main => pipes_along(design, main))
    .map(((from, to)) => sheet.pipe_line(from, to))
  for machine in build(design).machines() {
    tees = [Tee { unit: machine.unit, end: :inlet }, Tee { unit: machine.unit, end: :outlet }]
    lines.push(tees.map(tee => sheet.site_at(Site { tee, arm: :branch })))
  }

  lines.flat_map(line => List.filled_by(line.size - 1, at => between(line[at], line[at + 1])))
}

fn between(a: Point, b: Point) -> Frame {
  Frame { left: min(a.x, b.x), top: min(a.y, b.y), right: max(a.x, b.x), bottom: max(a.y, b.y) }
}

fn touch(a: Frame, b: Frame) -> Bool {
  a.left <= b.right and b.left <= a.right and a.top <= b.bottom and b.top <= a.bottom
}

fn cross(a: Frame, b: Frame) -> Bool {
  a.left < b.right and b.left < a.right and a.top < b.bottom and b.top < a.bottom
}

test "in a plant of any shape, pipes are square and never cross, and each valve is on one" {
  set_time_limit(120s)
  design = Design {
    ..sound,
    chillers: each(1..=6),
    pumps: each(1..=6),
    hall_loads: List.filled(each(1..=6), 100),
  }

  (sheet, lengths) = (Sheet(design), straights(design))
  for length in lengths {
    expect (length.left == length.right) != (length.top == length.bottom)
    expect 0 < length.left
      and length.right < sheet.width
      and 0 < length.top
      and length.bottom < sheet.height
    expect not lengths.any(other => cross(length, other))
  }

  points = build(design).joints.map(joint => sheet.site_at(joint.site))
  for point in points {
    expect lengths.count(length => touch(length, between(point, point))) == 1
    expect points.count(other => (other.x - point.x).abs() < 20 and (other.y - point.y).abs() < 20)
      == 1
  }
}
