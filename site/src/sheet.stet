// Where everything goes on the drawing. Each main follows a rectangle. The return main's is outside
// the other two, and the machines bridge the gaps between them, so no two pipes ever cross.
import ./design { Design }
import ./names { Arm, HallIndex, Main, Site, Tee, Unit }
import ./pipework { is_north }

const margin = 28
const hall_band = 176
const row_pitch = 84
const hall_pitch = 216
const cooler_pitch = 136

// How far a valve is from the middle of its tee.
const arm_length = 22

const pump_header_x = 192
const chiller_header_x = 248
const supply_header_x = 444
const first_cooler_x = 496

pub data Point { x: Int, y: Int }

pub fn midpoint(a: Point, b: Point) -> Point { Point { x: (a.x + b.x) / 2, y: (a.y + b.y) / 2 } }

// As an SVG path's `d`.
pub fn path_through(points: [Point]) -> Text {
  "M" + points.map(point => "{point.x} {point.y}").join("L")
}

// These are in clockwise order.
table Heading | dx: Int | dy: Int {
  north       | 0       | -1
  east        | 1       | 0
  south       | 0       | 1
  west        | -1      | 0
}

fn Point.moved(self, heading: Heading, distance: Int) -> Point {
  Point { x: @x + heading.dx * distance, y: @y + heading.dy * distance }
}

fn Heading.turned_right(self) -> Heading { Heading.all[(Int(self) + 1) % 4] }

fn Heading.opposite(self) -> Heading { @turned_right().turned_right() }

// Which way a main runs at a tee, going clockwise.
fn heading_at(tee: Tee) -> Heading {
  match (tee.unit, tee.end) {
    (:cooler(hall, _), _) => if is_north(hall) { :east } else { :west }
    (:chiller(_), :inlet) => :south
    else => :north
  }
}

// The machines are inside the return main, and outside the other two.
fn branch_heading(tee: Tee) -> Heading {
  inward = heading_at(tee).turned_right()
  if tee.main() == :returning { inward } else { inward.opposite() }
}

// Whether the pipe at a site runs up and down the sheet.
pub fn is_upright(site: Site) -> Bool { (heading_at(site.tee).dx == 0) != (site.arm == :branch) }

// The point of the compass that one of a tee's arms along the main is on.
pub fn side_of_tee(tee: Tee, arm: Arm) -> Text {
  ahead = heading_at(tee)
  side = if arm == :after { ahead } else { ahead.opposite() }
  side.name
}

pub data Frame { left: Int, top: Int, right: Int, bottom: Int }

fn Frame.corner_ahead(self, heading: Heading) -> Point {
  match heading {
    :north => Point { x: @left, y: @top }
    :east => Point { x: @right, y: @top }
    :south => Point { x: @right, y: @bottom }
    :west => Point { x: @left, y: @bottom }
  }
}

pub type Sheet { pub readonly width: Int, pub readonly height: Int, pumps: Int, chillers: Int }

pub fn Sheet.new(design: Design) -> Sheet {
  columns = max(design.hall_loads.size.ceil_div(2), 2)
  rows = max(max(design.pumps, design.chillers), 2)
  Sheet {
    width: first_cooler_x + columns * hall_pitch + margin + 12,
    height: rows * row_pitch + 2 * (margin + hall_band) + 8,
    pumps: design.pumps,
    chillers: design.chillers,
  }
}

pub fn Sheet.frame(self, main: Main) -> Frame {
  (top, bottom) = (margin + hall_band, @height - margin - hall_band)
  match main {
    :pumped => Frame { left: pump_header_x, top, right: chiller_header_x, bottom }
    :supply => Frame { left: supply_header_x, top, right: @width - margin - 40, bottom }
    :returning => Frame {
      left: margin,
      top: margin,
      right: @width - margin,
      bottom: @height - margin,
    }
  }
}

fn Sheet.row_y(self, row: Int, rows: Int) -> Int {
  (@height + (2 * row + 1 - rows) * row_pitch) / 2
}

pub fn Sheet.tee_at(self, tee: Tee) -> Point {
  frame = @frame(tee.main())
  along = match tee.unit {
    :pump(row) => @row_y(row, @pumps)
    :chiller(row) => @row_y(row, @chillers)
    :cooler(hall, index) => first_cooler_x + hall / 2 * hall_pitch + index * cooler_pitch
  }

  match heading_at(tee) {
    :north => Point { x: frame.left, y: along }
    :east => Point { x: along, y: frame.top }
    :south => Point { x: frame.right, y: along }
    :west => Point { x: along, y: frame.bottom }
  }
}

pub fn Sheet.machine_at(self, unit: Unit) -> Point {
  midpoint(@tee_at(Tee { unit, end: :inlet }), @tee_at(Tee { unit, end: :outlet }))
}

pub fn Sheet.hall_at(self, hall: HallIndex) -> Point {
  midpoint(@machine_at(:cooler(hall, 0)), @machine_at(:cooler(hall, 1)))
}

pub fn Sheet.site_at(self, site: Site) -> Point {
  (middle, heading) = (@tee_at(site.tee), heading_at(site.tee))
  match site.arm {
    :before => middle.moved(heading, -arm_length)
    :after => middle.moved(heading, arm_length)
    :branch => middle.moved(branch_heading(site.tee), arm_length)
  }
}

// A clear spot beside a valve. Along a main, that's on the side away from the tee's machine.
pub fn Sheet.label_at(self, site: Site) -> Point {
  (valve, heading, toward) = (@site_at(site), heading_at(site.tee), branch_heading(site.tee))
  if site.arm == :branch {
    valve.moved(heading, 19).moved(toward, 4)
  } else {
    valve.moved(toward, -18)
  }
}

// The corners that a main turns between one tee and the next.
fn Sheet.corners(self, from: Tee, to: Tee) -> List<Point> {
  var corners = List<Point>(), heading = heading_at(from)
  while heading != heading_at(to) {
    corners.push(@frame(from.main()).corner_ahead(heading))
    heading = heading.turned_right()
  }

  corners
}

pub fn Sheet.pipe_line(self, from: Tee, to: Tee) -> List<Point> {
  (start, end) = (Site { tee: from, arm: :after }, Site { tee: to, arm: :before })
  [@site_at(start)] + @corners(from, to) + [@site_at(end)]
}

// The same line, carried on to the middle of each tee.
pub fn Sheet.tee_to_tee(self, from: Tee, to: Tee) -> List<Point> {
  [@tee_at(from)] + @corners(from, to) + [@tee_at(to)]
}
