// The page's state: the design, the item that's being repaired, and all that follows from them.
import browser
import json
import storage
import extra/undo
import widgets/toasts
import ./cooling { intact_circuits }
import ./design { Design }
import ./duty { duty_of }
import ./examples { first_design }
import ./isolation { Isolation, items_inside }
import ./jobs { first_in_the_way, has_possible_jobs, job_on }
import ./names { HallIndex, Item }
import ./outlook { Now, judge, outage_for }
import ./sheet { Sheet }
import ./survey { Survey }

pub var history = undo.History<Design>.new()
pub var selected: Item? = none

fn read_saved(text: Str) -> Design? {
  found = try json.try_decode<Design>(text)
  if has_possible_jobs(found) { found } else { none }
}

live saved =
  storage.slot("design", first_design, from_text: read_saved, on.outside_change: follow_other_tab())

// The first plant is standing in for a saved one. A tab that already has a plant keeps it instead.
pub live has_lost_plant = @saved.is_unreadable and @saved.found is none

pub live design = @saved.value
pub live survey = Survey(@design)
pub live plant = @survey.plant
pub live sheet = Sheet(@design)
pub live review = @survey.review
pub live entries = @survey.entries
pub live blocked_items = Set.of(@review.blocked.map(blocked => blocked.item))

pub live jobs = @design.jobs.map(item => job_on(@plant, item))
pub live job_items = Set.of(@jobs.flat_map(job => items_inside(@plant, job.isolation)))
pub live held_sites = Set.of(@jobs.flat_map(job => job.isolation.closed.map(joint => joint.site)))
pub live jobs_outage = outage_for(@plant, @jobs)

// Each repair's answer with the jobs out, in the review's order. It's empty if there are no jobs.
pub live answers: Map<Item, Now> = if @jobs.is_empty() {
  Map()
} else {
  Map.of(@review.repairs, it => (it.item, judge(@plant, @jobs, it).now))
}

pub live waiting_items = Set.of(@answers.keys().filter(item => @answers.get(item) == :wait))

// The drawing shows the plant with its jobs out, and during this repair if there is one.
pub live repair = @review.repairs.first_where(it => it.item == @selected)
pub live outlook = @repair.map(it => judge(@plant, @jobs, it))
live outage = @outlook?.outage else @jobs_outage
pub live flows = @outage.flows
pub live isolation = @repair?.isolation else Isolation.nothing(@plant)
pub live lost_items = Set.of(items_inside(@plant, @isolation))
live circuits = intact_circuits(@plant, @outage.lost)

pub live duties = Map.of(
  @plant.machines(),
  machine => (machine.unit, duty_of(machine, @outage.lost, @circuits, @flows)),
)

// As of the last change that this tab made or followed.
var hall_count = @design.hall_loads.size

// Another tab, Undo and Redo don't say which hall has come or gone, so any cooler's tag may have
// passed to another.
fn follow_halls() {
  if @design.hall_loads.size != @hall_count { @selected = none }
  @hall_count = @design.hall_loads.size
}

fn follow_other_tab() {
  // Undo would erase what the other tab has done.
  @history.clear()
  follow_halls()
}

// A tab that was frozen may have missed another's change, and mustn't save over it.
pub fn newest_design() -> Design {
  @saved.read_again()
  @design
}

var is_press_refused = false

// Whatever saves a plant asks this first. If there turns out to be a newer plant than the one that
// the person saw, this shows it instead.
fn is_newest(take seen: Design) -> Bool {
  if newest_design() == seen { return true }
  toasts.show("The plant was changed in another tab. Have a look, and try again.", kind: :warning)
  @is_press_refused = true
  false
}

// One press can make two edits, by leaving a field and then clicking, or as a double click. If the
// first is refused, the second would land on a plant that the person hasn't had time to see.
task drop_rest_of_refused_press {
  document.on_mousedown(event => if event.detail < 2 { @is_press_refused = false }, capture: true)
  document.on_click(
    event => if @is_press_refused and event.detail > 0 { event.stop_propagation() },
    capture: true,
  )
}

// After a failed save, the slot doesn't take in another tab's plant. Its `set` would erase that,
// whereas `change` goes on failing, and says so.
fn save(next: Design) {
  // A press that changes nothing doesn't make the stand-in their own plant.
  if @has_lost_plant and next == @design { return }
  @saved.change(it => it = next)
}

// Saves a plant as one step that can be undone. The caller has just asked `is_newest`.
fn record(next: Design) {
  if next != @design { @history.record(@design) }
  save(next)
  @hall_count = next.hall_loads.size
}

// Every change of design comes through here. It's refused whole if this tab has missed a change, or
// if it would disturb a job.
pub fn change(make_change: fn(edit Design), removed_hall: HallIndex? = none) -> ignorable Bool {
  if not is_newest(@design) { return false }
  var next = copy @design
  make_change(edit next)
  if first_in_the_way(@design, next, removed_hall) is some(job) {
    toasts.show("Hand back {job.tag()} first.", kind: :warning)
    return false
  }

  record(next)
  true
}

// Makes a change that was worked out for the plant that's showing. Returns false if it's refused.
pub fn replace_design(next: Design) -> ignorable Bool { change(it => it = next) }

pub fn remove_hall(hall: HallIndex) {
  if change(it => it.remove_hall(hall), removed_hall: hall) { @selected = none }
}

// Replaces the plant that's showing, and its jobs along with it. Returns false if there's a newer
// one.
pub fn open_plant(next: Design) -> Bool {
  if not is_newest(@design) { return false }
  record(next)
  true
}

// `seen` is the plant for which the person was told what the job would do to the halls.
pub fn start_job(item: Item, seen: Design) {
  if not is_newest(seen) { return }
  next = Design { ..seen, jobs: seen.jobs + [item] }
  if not has_possible_jobs(next) { panic("only a repair that clashes with no job is offered") }
  record(next)
}

// In a newer plant, another job may hold a valve that the person has been told to open.
pub fn hand_back(item: Item) {
  if not is_newest(@design) { return }
  record(Design { ..@design, jobs: @design.jobs.filter(it => it != item) })

  // Otherwise it would be drawn as a repair that's being tried, with its valves still shut.
  @selected = none
}

pub fn undo_change() {
  if not is_newest(@design) { return }
  var next = copy @design
  if @history.undo(edit next) { save(next) }
  follow_halls()
}

pub fn redo_change() {
  if not is_newest(@design) { return }
  var next = copy @design
  if @history.redo(edit next) { save(next) }
  follow_halls()
}

pub fn select(item: Item?) { @selected = item }

// Goes to the next of the repairs that can't be done while running, and round to the first again.
pub fn select_next_blocked() {
  at = @review.blocked.find_where(it => it.item == @selected) else -1
  next = @review.blocked.get(at + 1) else @review.blocked.first() else return
  @selected = next.item
}
