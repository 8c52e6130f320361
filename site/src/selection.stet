// The item whose plan is open. It stays selected while its part is missing from the plant, so that
// the plan comes back with the part.
import ./names { Item }
import ./saving

pub var selected: Item? = none

pub fn select(item: Item) { @selected = item }

pub fn put_plan_away() { @selected = none }

// Another tab, Undo and Redo don't say which hall has come or gone, so any cooler's tag may have
// passed to another.
task follow_halls {
  restart on saving.design.hall_loads.size

  if not saving.is_own_edit { put_plan_away() }
}
