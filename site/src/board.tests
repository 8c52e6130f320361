import test_tabs { BoundingBox, BrowserTab, css, open_tab, wait }
import ./steps { drawn, pick, piece, roomy_with, toggle_valve, verdict }

with test_tabs

test "fitting a second valve unblocks the repair that's showing" {
  tab = open_tab("/")
  pick(tab, "V-CH2-6")
  tab.click("Fit valves")
  toggle_valve(tab, "V-CH1-5")
  expect drawn(tab, ".closed") == ["V-CH1-5", "V-CH2-2", "V-CH3-6"]
  expect tab.is_visible("Can be done while running")
  expect verdict(tab).contains(" 15 of 127 ")
}

test "taking a valve out widens an isolation, and a second click puts it back" {
  tab = open_tab("/")
  tab.click("Fit valves")
  pick(tab, "CH1")
  toggle_valve(tab, "V-CH1-2")
  expect drawn(tab, ".closed") == ["V-CH1-1", "V-CH1-6", "V-CH2-6"]
  expect tab.value("Valves") == ""
  toggle_valve(tab, "V-CH1-2")
  expect drawn(tab, ".closed") == ["V-CH1-1", "V-CH1-2"]
  expect tab.value("Valves") == "single"
}

test "choosing the plant's own pattern takes back the valves that were set by hand" {
  tab = open_tab("/")
  tab.click("Fit valves")
  toggle_valve(tab, "V-P1-1")
  expect tab.count(css(".drawing .valve")) == 55
  tab.type("Valves", "One between tees")
  expect tab.count(css(".drawing .valve")) == 56
}

test "the keyboard can fit a valve, take it out again, and isolate a machine" {
  tab = open_tab("/")
  tab.click("Fit valves")
  tab.press_in(css(".socket[aria-label^='Fit V-CH1-5']"), "space")
  expect tab.count(css(".drawing .valve")) == 57
  tab.press("space")
  expect tab.count(css(".drawing .valve")) == 56
  tab.press_in("P1: Pump 1", "enter")
  expect tab.is_visible("Repairing P1")
  tab.press("escape")
  expect tab.is_visible("All valves open")
}

test "a key that's held on the drawing counts as one press" {
  socket = css(".socket[aria-label^='Fit V-CH1-5']")
  (target, key, state) = each(
    (socket, "space", "aria-checked"),
    (piece("P1"), "space", "aria-pressed"),
    (piece("P1"), "enter", "aria-pressed"),
  )

  tab = open_tab("/")
  tab.click("Fit valves")
  tab.focus(target)
  tab.key_down(key)
  tab.key_repeat(key)
  tab.key_up(key)
  expect tab.attribute(target, state) == "true"
}

test "jobs are drawn apart from the repair that's being tried, and waiting repairs from blocked ones" {
  set_time_limit(120s)
  tab = open_tab("/#ring_3_1200_3_50_700.600.500.400_single__CH1_end")
  (waiting, blocked) = (drawn(tab, ".waiting"), drawn(tab, ".blocked"))
  expect waiting.size == 18 and waiting.has("CH2") and blocked.size == 16
  expect not waiting.any(tag => blocked.has(tag))
  pick(tab, "P1")
  expect drawn(tab, ".lost") == ["P1"] and drawn(tab, ".closed") == ["V-P1-1", "V-P1-2"]
  tab.press("escape")
  tab.press("escape")
  expect drawn(tab, ".lost") == [] and tab.texts(css(".total .heading")) == ["1 job under way"]
  expect drawn(tab, ".in-job") == ["CH1"] and drawn(tab, ".held") == ["V-CH1-1", "V-CH1-2"]
  expect tab.texts(css(".duty")) == ["isolated", "100%", "84%", "100%", "76%", "standby"]
}

test "no water is drawn in a job's pipe" {
  // This is the supply pipe that runs north from CH2 to CH1.
  pipe = css(".supply .current[d='M444 334L444 250']")
  expect open_tab(roomy_with([])).count(pipe) == 1
  expect open_tab(roomy_with(["SP-CH2"]), browser: "other").count(pipe) == 0
}

fn is_inside(inner: BoundingBox, outer: BoundingBox) -> Bool {
  outer.x <= inner.x
    and inner.x + inner.width <= outer.x + outer.width
    and outer.y <= inner.y
    and inner.y + inner.height <= outer.y + outer.height
}

// Counts the matching things in the drawing that its frame doesn't cut.
fn count_in_view(tab: BrowserTab, selector: Str) -> Int {
  frame = tab.bounding_box(css(".zoomable-frame"))
  tab.bounding_boxes(css(".drawing {selector}")).count(box => is_inside(box, frame))
}

test "a zoomed drawing prints with all its machines and halls, and the valves to close" {
  set_time_limit(120s)
  tab = open_tab(roomy_with([]))
  tab.resize(1440, 900)
  pick(tab, "B1")
  for _ in 0..2 { tab.click("Zoom in") }
  wait(1s)
  expect count_in_view(tab, ".closed") == 0
  tab.set_printing(true)
  expect count_in_view(tab, ".body") == 3 + 3 + 8 and count_in_view(tab, ".room") == 4
  expect count_in_view(tab, ".closed") == 2 and drawn(tab, ".closed") == ["V-B1-1", "V-B1-2"]
}

type Move = buttons | drag | keys | double_click

fn Move.make(self, tab: BrowserTab) {
  frame = css(".zoomable-frame")
  match self {
    :buttons => for _ in 0..2 { tab.click("Zoom in") }
    :drag => {
      tab.click("Zoom in")
      wait(1s)
      tab.point_at(frame, 100.0, 100.0)
      tab.pointer_down()
      tab.point_at(frame, 300.0, 250.0)
      tab.pointer_up()
    }
    :keys => for key in ["+", "left", "down"] { tab.press_in(frame, key) }
    :double_click => {
      tab.point_at(frame, 5.0, 5.0)
      tab.double_click(frame)
    }
  }

  wait(1s)
}

// Where the drawing is in its frame, and how large.
fn placing(tab: BrowserTab) -> List<F64> {
  (frame, drawing) = (tab.bounding_box(css(".zoomable-frame")), tab.bounding_box(css(".drawing")))
  [drawing.x - frame.x, drawing.y - frame.y, drawing.width, drawing.height].map(it => it.round())
}

test "however the drawing has been moved, paper has all of it, and the screen then keeps its place" {
  set_time_limit(120s)
  (plant, width) = each(("ring_1_900_1_40_500", 1440), ("ring_6_900_6_40_1.2.3.4.5.6", 700))
  tab = open_tab("/#{plant}_machines__end")
  tab.resize(width, 900)
  unmoved = placing(tab)
  each(Move.all).make(tab)
  on_screen = placing(tab)
  expect on_screen != unmoved
  tab.set_printing(true)
  everything = ":is(.piece, .room, text)"
  expect count_in_view(tab, everything) == tab.bounding_boxes(css(".drawing {everything}")).size
  tab.set_printing(false)
  wait(1s)
  expect placing(tab) == on_screen
}
