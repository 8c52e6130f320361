// The plant that's kept in the browser, which all its tabs share. The slot is private, and only
// `submit` writes to it, so no control can change the plant without passing the checks there.
import json
import storage
import extra/undo
import widgets/toasts
import ./design { Design }
import ./examples { first_design }
import ./jobs { first_in_the_way, has_possible_jobs }
import ./names { HallIndex, Item }
import ./presses

live saved =
  storage.slot("design", first_design, from_text: read_saved, on.outside_change: follow_other_tab())

pub live design = @saved.value

// The first plant is standing in for a saved one. A tab that already has a plant keeps it instead.
pub live has_lost_plant = @saved.is_unreadable and @saved.found is none

pub var history = undo.History<Design>.new()

// The plant is as this tab's last edit left it, and hasn't come from another tab, Undo or Redo.
pub var is_own_edit = false

// All that a person can do to the plant.
pub type Request =
  | change_design(Design)
  | remove_hall(HallIndex)
  | start_job(Item)
  | hand_back(Item)
  | replace_plant_and_jobs(Design)
  | undo
  | redo

// Saves what's asked for, or else refuses it whole, says why, and returns false. `seen` is the
// plant that the person was asked a question about, if that may no longer be the one that's
// showing.
pub fn submit(request: Request, seen: Design? = none) -> ignorable Bool {
  if not is_newest(seen else @design) {
    toasts.show("The plant was changed in another tab. Have a look, and try again.", kind: :warning)
    presses.drop_the_rest()
    return false
  }

  var next = copy @design
  match request {
    :change_design(plant) | :replace_plant_and_jobs(plant) => next = plant
    :remove_hall(hall) => next.remove_hall(hall)
    :start_job(item) => next.jobs.push(item)
    :hand_back(item) => next.jobs.retain(job => job != item)
    :undo => if not @history.undo(edit next) { return true }
    :redo => if not @history.redo(edit next) { return true }
  }

  if job_in_the_way(request, next) is some(job) {
    toasts.show("Hand back {job.tag()} first.", kind: :warning)
    return false
  }

  @is_own_edit = request is not :undo | :redo
  if @is_own_edit and next != @design { @history.record(@design) }

  // A press that changes nothing doesn't make the stand-in their own plant.
  if @has_lost_plant and next == @design { return true }

  // After a failed save, the slot doesn't take in another tab's plant. Its `set` would erase that,
  // whereas `change` goes on failing, and says so.
  @saved.change(it => it = copy next)
  true
}

// Submits a change to the design that's showing.
pub fn change_design(make_change: fn(edit Design)) {
  var next = copy @design
  make_change(edit next)
  submit(:change_design(next))
}

// A tab that was frozen may have missed another's change. If so, this shows the newer plant.
pub fn is_newest(take seen: Design) -> Bool {
  @saved.read_again()
  @design == seen
}

// Each kind of request has to say here how it's checked against the jobs.
fn job_in_the_way(request: Request, next: Design) -> Item? {
  match request {
    :change_design(_) => {
      if next.jobs != @design.jobs {
        panic("jobs are started and handed back by their own requests")
      }

      first_in_the_way(@design, next)
    }
    :remove_hall(hall) => first_in_the_way(@design, next, removed_hall: hall)
    :start_job(_) => {
      if not has_possible_jobs(next) { panic("only a repair that clashes with no job is offered") }
      none
    }
    // It leaves the other jobs' valves shut.
    :hand_back(_) => none
    // The jobs are part of the plant, and go with it.
    :replace_plant_and_jobs(_) | :undo | :redo => none
  }
}

fn follow_other_tab() {
  // Undo would erase what the other tab has done.
  @history.clear()
  @is_own_edit = false
}

fn read_saved(text: Str) -> Design? {
  found = try json.try_decode<Design>(text)
  if has_possible_jobs(found) { found } else { none }
}
