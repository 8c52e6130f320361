import ./design { Design, Pattern }
import ./pipework { build }
import ./review { review_plant }
import ./samples { Sketch, sound }
import ./survey { Survey }

fn line(design: Design, tag: Str) -> Text {
  plant = build(design)
  found = entries_for(plant, review_plant(plant).repairs).filter(entry => entry.tag == tag)
  [it] = found else panic("each tag has one line")
  "{it.kind}; {it.description}; {it.rating}; {it.to_close}; {it.short_halls}; {it.shortfall}"
}

test "a line says what a thing is, what isolates it, and who goes short" {
  expect line(sound, "B2") == "Cooler; Hall B cooler 2; 600 kW; V-B2-1, V-B2-2; ; 0"
  expect line(sound, "RP-B1") == "Pipe; Return pipe west of B1; ; V-B1-6, V-P3-3; ; 0"
  expect line(Design { ..sound, pumps: 2 }, "P1")
    == "Pump; Pump 1; 38 L/s; V-P1-1, V-P1-2; B, C; 850"
  expect line(Design { ..sound, pattern: :bare }, "PT-CH1")
    == "Tee; Pumped tee at CH1; ; Drain the whole plant; A, B, C; 1800"
}

// What the tag alone says that a thing is, and the size that the design gives it.
fn kind_and_size(design: Design, tag: Str) -> (Text, Text) {
  if tag.starts_with("V-") { return ("Valve", "") }
  if tag.contains("T-") { return ("Tee", "") }
  if tag.contains("P-") { return ("Pipe", "") }
  if tag.starts_with("CH") { return ("Chiller", "{design.chiller_kw.with_commas()} kW") }
  if tag.starts_with("P") { return ("Pump", "{design.pump_flow.with_commas()} L/s") }
  ("Cooler", "{design.hall_loads[tag[0] - 'A'].with_commas()} kW")
}

test "any plant's CSV reads back, with each fact under its own heading" (sketch: Sketch) {
  set_time_limit(120s)
  survey = Survey(sketch.design())
  text = to_csv(survey.entries)
  var reader = csv.named_reader(text, ',')
  for entry in survey.entries {
    (kind, size) = kind_and_size(survey.design, entry.tag)
    has_row = reader.next()
    expect has_row and reader.get("Tag") == entry.tag
    expect reader.get("Kind") == kind and reader.get("Size") == size
    expect reader.get("Description") == describe(entry.item)
    expect reader.get("Valves to close") == entry.to_close
    expect reader.get("Repair while running") == if entry.is_safe { "Yes" } else { "No" }
    expect reader.get("Halls left short") == entry.short_halls
    expect reader.get("Short by (kW)") == "{entry.shortfall}"
  }

  has_more = reader.next()
  expect not has_more
}

test "a line says to drain the whole plant just when all of it is lost" (
  sketch: Sketch,
  pattern: Pattern,
) {
  set_time_limit(120s)
  survey = Survey(Design { ..sketch.design(), pattern })
  for index, repair in survey.review.repairs {
    expect (survey.entries[index].to_close == "Drain the whole plant")
      == not repair.isolation.lost.has(false)
  }
}
