// Uses the page in every way that can change its plant, in shuffled orders. A plain model keeps
// track of what the design should be, and the whole page is read back after each step.
import random
import test_tabs { BrowserTab, css, open_tab }
import ./advice { allow_repair }
import ./design { Design, Pattern }
import ./examples { Example, first_design }
import ./fix { make_maintainable }
import ./jobs { first_in_the_way, has_possible_jobs, job_on }
import ./link { read_link, write_link }
import ./names { HallIndex, Item, hall_letter }
import ./outlook { outage_for }
import ./readback { answers_in, expect_page_shows }
import ./samples { Sketch, jobs_in }
import ./schedule { to_csv, with_answers }
import ./steps { copied_link, enter, hear_of_a_change, labeled, messages, piece }
import ./survey { Survey }
import ./trim { trim_valves }

type Step =
  | layout
  | pattern
  | chillers
  | pumps
  | halls
  | remove_hall
  | chiller_size
  | pump_size
  | hall_load
  | valve
  | pick
  | pick_from_table
  | show_next
  | reopen
  | start_job
  | hand_back
  | take_advice
  | mend_or_trim
  | undo
  | redo
  | example
  | open_link
  | refuse_link
  | damaged_link
  | copy_link
  | reload
  | other_tab
  | other_table
  | next_page
  | download

type Session {
  tab: BrowserTab,
  rng: random.Rng,
  design: Design = first_design,
  earlier: List<Design> = [],
  undone: List<Design> = [],
  picked: Item? = none,
}

test "after any steps, everything on the page speaks of the plant that they lead to"
    with test_tabs {
  set_time_limit(1200s)
  var session = Session { tab: open_tab("/"), rng: random.new(each(0..6)) }
  var steps = Step.all[..] + [Step.pick, :pick, :show_next, :valve, :undo, :undo, :undo, :redo]
  steps.extend([Step.start_job, :start_job, :start_job, :remove_hall])
  session.rng.shuffle(edit steps)
  for step in steps {
    Log.line("{step.name}")
    session.carry_out(step)
    session.expect_shown()
  }
}

fn Session.expect_shown(self) {
  expect_page_shows(@tab, Survey(@design), @picked)
  expect @tab.is_disabled(button("Undo")) == @earlier.is_empty()
  expect @tab.is_disabled(button("Redo")) == @undone.is_empty()
}

fn button(label: Str) -> Text { css("button[aria-label='{label}']") }

// A change of design, which a job may stand in the way of.
fn Session.change_to(edit self, take next: Design, removed_hall: HallIndex? = none) {
  if first_in_the_way(@design, next, removed_hall) is some(job) {
    expect messages(@tab).has("Hand back {job.tag()} first.")
  } else {
    @go_to(next)
  }
}

fn Session.go_to(edit self, take next: Design) {
  if next == @design { return }
  @earlier.push(replace(edit @design, next))
  @undone.clear()
}

fn Session.carry_out(edit self, step: Step) {
  survey = Survey(@design)
  match step {
    :layout | :pattern | :chillers | :pumps | :halls | :chiller_size | :pump_size | :hall_load =>
      @change_setting(step)
    :remove_hall => @remove_hall()
    :valve => @toggle_valve(survey)
    :pick => @pick(survey)
    :pick_from_table => @pick_from_table(survey)
    :show_next => @show_next(survey)
    :reopen => {
      // A tooltip that's showing takes the first Escape.
      @tab.focus(piece("P1"))
      if not @tab.texts(css("[role=tooltip]")).is_empty() { @tab.press("escape") }
      @tab.press("escape")
      @picked = none
    }
    :start_job => @start_job(survey)
    :hand_back => @hand_back()
    :take_advice => if not survey.review.is_maintainable() {
      @show_next(survey)
      item = @picked else panic("a blocked repair is showing")
      if @design.jobs.has(item) { return }
      @tab.click("Do that")
      @change_to(allow_repair(survey, item).after)
    }
    :mend_or_trim => {
      if not survey.review.is_maintainable() {
        @tab.click("Fix them all")
        mended = make_maintainable(@design).after
        @change_to(mended)
        if @design != mended { return }
        @expect_shown()
      }

      @tab.click("Take out unneeded valves")
      @change_to(trim_valves(@design))
    }
    :undo => @undo()
    :redo => {
      @undo()
      @redo()
    }
    :example => {
      example = Example.all[@rng.below(Example.all.size)]
      @tab.click("Examples")
      @tab.click(example.title)
      @answer_offer(example.design(), is_wanted: true)
    }
    :open_link => @follow_link(is_wanted: true)
    :refuse_link => @follow_link(is_wanted: false)
    :damaged_link => @tab.visit("/#ring_2_900")
    :copy_link => expect read_link(copied_link(@tab)) == @design
    :reload => {
      @tab.reload()
      @forget_history()
      @picked = none
    }
    :other_tab => {
      _ = @be_given(@any_design())
      hear_of_a_change(@tab, @design)
      @forget_history()
    }
    :other_table => @tab.click(css("[role=tab][aria-selected=false]"))
    :next_page => if @tab.count("Next page") == 1 and @tab.is_enabled("Next page") {
      @tab.click("Next page")
    }
    :download => @download(survey)
  }
}

fn Session.change_setting(edit self, step: Step) {
  var next = copy @design
  match step {
    :layout => {
      next.layout = if next.layout == :ring { :branching } else { :ring }
      @tab.click(next.layout.label)
    }
    :pattern => {
      others = Pattern.all.filter(pattern => pattern != next.pattern)
      next = Design { ..next, pattern: others[@rng.below(others.size)], exceptions: [] }
      @tab.type("Valves", next.pattern.label)
    }
    :chillers => next.chillers = @step_count("chiller", next.chillers)
    :pumps => next.pumps = @step_count("pump", next.pumps)
    :halls => {
      count = next.hall_loads.size
      if @step_count("hall", count) > count {
        next.hall_loads.push(next.hall_loads[count - 1])
      } else {
        next.hall_loads.truncate(count - 1)
      }
    }
    :chiller_size => next.chiller_kw = @enter_up_to("Chiller size in kW", 3000)
    :pump_size => next.pump_flow = @enter_up_to("Pump size in L/s", 120)
    else => {
      hall = @rng.below(next.hall_loads.size)
      next.hall_loads[hall] = @enter_up_to("Hall {hall_letter(hall)} load in kW", 1500)
    }
  }

  @change_to(next)
}

fn Session.step_count(edit self, noun: Str, count: Int) -> Int {
  is_adding = count == 1 or (count < 6 and @rng.below(2) == 0)
  @tab.click(button(if is_adding { "Add a {noun}" } else { "Remove a {noun}" }))
  if is_adding { count + 1 } else { count - 1 }
}

fn Session.enter_up_to(edit self, field: Str, most: Int) -> Int {
  amount = 1 + @rng.below(most)
  enter(@tab, field, "{amount}")
  amount
}

fn Session.remove_hall(edit self) {
  if @design.hall_loads.size == 1 { return }
  hall = @rng.below(@design.hall_loads.size)
  @tab.click(button("Remove hall {hall_letter(hall)}"))
  var next = copy @design
  next.remove_hall(hall)
  @change_to(next, removed_hall: hall)
  if @design == next { @picked = none }
}

fn Session.toggle_valve(edit self, survey: Survey) {
  joint = survey.plant.joints[@rng.below(survey.plant.joints.size)]
  socket = css(".socket{labeled("Fit {joint.site.tag()}")}")
  @tab.click("Fit valves")
  @tab.press_in(socket, "space")
  var next = copy @design
  next.set_valve(joint.site, not joint.has_valve)
  @change_to(next)
  expect @tab.is_checked(socket) == @design.has_valve(joint.site)
}

fn Session.pick(edit self, survey: Survey) {
  entry = survey.entries[@rng.below(survey.entries.size)]
  @tab.press_in(piece(entry.tag), "enter")
  @picked = if @picked == entry.item { none } else { entry.item }
}

fn Session.start_job(edit self, survey: Survey) {
  @pick(survey)
  item = @picked else return
  if @design.jobs.has(item) { return }
  next = Design { ..@design, jobs: @design.jobs + [item] }
  expect @tab.is_enabled("Start this job") == has_possible_jobs(next)
  if not has_possible_jobs(next) { return }
  @tab.click("Start this job")
  flows = outage_for(survey.plant, jobs_in(survey.design) + [job_on(survey.plant, item)]).flows
  if flows.sum(flow => Int(flow.kw)) < @design.load() { @tab.click("Start it") }
  @go_to(next)
}

fn Session.hand_back(edit self) {
  if @design.jobs.is_empty() { return }
  var next = copy @design
  at = @rng.below(next.jobs.size)
  @tab.click(css(".work li:nth-child({at + 1}) button"))
  @tab.click("Hand back")
  _ = next.jobs.remove(at)
  @picked = none
  @go_to(next)
}

fn Session.pick_from_table(edit self, survey: Survey) {
  tags = @tab.texts(css(".reports tbody button"))
  if tags.is_empty() { return }
  tag = tags[@rng.below(tags.size)]
  @tab.click(button("Show {tag}"))
  @picked = survey.entries.first_where(entry => entry.tag == tag)?.item
}

fn Session.show_next(edit self, survey: Survey) {
  blocked = survey.review.blocked.map(repair => repair.item)
  if blocked.is_empty() { return }
  @tab.click(css(".verdict .primary"))
  at = blocked.find_where(item => item == @picked) else -1
  @picked = blocked[(at + 1) % blocked.size]
}

fn Session.undo(edit self) {
  before = @earlier.pop() else return
  @tab.click(button("Undo"))
  @undone.push(@be_given(before))
}

fn Session.redo(edit self) {
  after = @undone.pop() else return
  @tab.click(button("Redo"))
  @earlier.push(@be_given(after))
}

// A plant from another tab, Undo or Redo. Returns the one that it replaces.
fn Session.be_given(edit self, take next: Design) -> Design {
  if next.hall_loads.size != @design.hall_loads.size { @picked = none }
  replace(edit @design, next)
}

fn Session.forget_history(edit self) {
  @earlier.clear()
  @undone.clear()
}

fn Session.any_design(edit self) -> Design {
  sketch = Sketch.numbered(@rng.below(10_000))
  if @rng.below(3) == 0 { sketch.at_work() } else { sketch.design() }
}

fn Session.follow_link(edit self, is_wanted: Bool) {
  shared = @any_design()
  @tab.visit("/#{write_link(shared)}")
  @answer_offer(shared, is_wanted)
}

fn Session.answer_offer(edit self, offered: Design, is_wanted: Bool) {
  if Example.all.all(example => example.design() != @design) {
    @tab.click(if is_wanted { "Open it" } else { "Keep mine" })
    if not is_wanted { return }
  }

  @go_to(offered)
  @picked = none
}

fn Session.download(self, survey: Survey) {
  is_schedule = @tab.has_text(css("[role=tab][aria-selected=true]"), "Equipment schedule")
  wanted = if is_schedule {
    with_answers(survey.entries, answers_in(survey))
  } else {
    survey.entries.filter(entry => not entry.is_safe)
  }

  if wanted.is_empty() { return }
  @tab.click("Download all as CSV")
  expect @tab.downloads().last()?.text() == to_csv(wanted)
}
