// The two results: the repairs that can't be done while running, and the equipment schedule.
import browser
import icons { Icon }
import extra/data_table { Column, DataTable, Query, column }
import widgets/tabs
import ./outlook { Now }
import ./schedule { Entry, to_csv }
import ./selection
import ./workspace

table Report | title: Str {
  blocked    | "Can't be done while running"
  schedule   | "Equipment schedule"
}

const item_columns = [
  column("tag", "Tag"),
  column("kind", "Kind", filter: true),
  column("description", "Description"),
]

const valves_column = column("to_close", "Valves to close", sortable: false, searchable: false)

const blocked_columns = item_columns[..] + [
  valves_column,
  column("short_halls", "Halls left short", searchable: false),
  column("shortfall", "Short by", searchable: false),
]

const schedule_columns = item_columns[..] + [
  column("rating", "Size", sortable: false),
  valves_column,
  column("is_safe", "Repair while running", searchable: false),
]

const columns_with_now = schedule_columns + [column("now", "Now", searchable: false)]

live schedule_entries = schedule.with_answers(workspace.entries, workspace.answers)
live blocked_entries = schedule.blocked_among(workspace.entries)

var is_printing = false

task follow_printing {
  loop {
    await Window.wait_for(["beforeprint"])
    @is_printing = true
    await Window.wait_for(["afterprint"])
    @is_printing = false
  }
}

pub view Reports() {
  var open = Report.blocked

  <section class="reports" aria-label="Results">
    <tabs.Tabs
      id="reports"
      aria-label="Results"
      items={Report.all}
      selected={@open}
      on.select={@open = value}
    >
      view label(report) {
        "{report.title} ({if report == :blocked { @blocked_entries.size } else { workspace.entries.size }})"
      }
    </tabs.Tabs>
    <tabs.Panel id="reports">
      if @open == :schedule {
        <Listing
          report={:schedule}
          rows={@schedule_entries}
          columns={if workspace.jobs.is_empty() { schedule_columns } else { columns_with_now }}
        />
      } else if @blocked_entries.is_empty() {
        <p class="empty">
          "Nothing needs a shutdown. Every repair leaves each hall its full cooling."
        </p>
      } else {
        <Listing
          report={:blocked}
          rows={@blocked_entries}
          columns={blocked_columns}
          order="-shortfall"
        />
      }
    </tabs.Panel>
  </section>
}

view Listing(report: Report, rows: List<Entry>, columns: [Column], order: Str = "") {
  var asked = Query {}

  // Paper gets every line, as the download does.
  live query = if @is_printing { Query { sort: @asked.sort, page_size: rows.size } } else { @asked }
  live table = data_table.table(
    rows,
    entry => entry.tag,
    columns,
    @query,
    default_sort: order,
    on.query: @asked = value,
  )

  <DataTable table={@table} label={report.title}>
    view buttons() {
      <button on.click={Files.download(File([to_csv(rows)], "cooling-plant-{report.name}.csv"))}>
        <Icon name={icons.download}/>"Download all as CSV"
      </button>
    }
    view cell(entry, field) {
      match field {
        "tag" => <ShowButton entry={entry}/>
        "to_close" => <span class="valve-list">{entry.to_close}</span>
        "shortfall" => "{entry.shortfall.with_commas()} kW"
        "is_safe" if entry.is_safe => <span class="status success">"Yes"</span>
        "is_safe" => <span class="status danger">"No"</span>
        "now" => if entry.now is some(now) {
          <span class="status {tone_of(now)}">{now.label}</span>
        }
        else => "{@table.cell_text(entry, field)}"
      }
    }
  </DataTable>
}

table tone_of(now: Now) -> Literal {
  :yes       => "success"
  :wait      => "warning"
  :no        => "danger"
  :under_way => "primary"
}

view ShowButton(entry: Entry) {
  fn show() {
    selection.select(entry.item)
    Window.scroll_into_view("board")
  }

  <button class="link" aria-label="Show {entry.tag}" on.click={show()}>{entry.tag}</button>
}
