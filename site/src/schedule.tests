import ./design { Design }
import ./pipework { build }
import ./review { review_plant }
import ./samples { sound }

fn line(design: Design, tag: Str) -> Text {
  plant = build(design)
  found = entries_for(plant, review_plant(plant).repairs).filter(entry => entry.tag == tag)
  [it] = found else panic("each tag has one line")
  "{it.kind}; {it.description}; {it.rating}; {it.to_close}; {it.short_halls}; {it.shortfall}"
}

test "a line says what a thing is, what isolates it, and who goes short" {
  expect line(sound, "B2") == "Cooler; Hall B cooler 2; 600 kW; V-B2-1, V-B2-2; ; 0"
  expect line(sound, "RP-B1") == "Pipe; Return pipe west of B1; ; V-B1-6, V-P3-3; ; 0"
  expect line(Design { ..sound, pumps: 2 }, "P1")
    == "Pump; Pump 1; 38 L/s; V-P1-1, V-P1-2; B, C; 850"
  expect line(Design { ..sound, pattern: :bare }, "PT-CH1")
    == "Tee; Pumped tee at CH1; ; Drain the whole plant; A, B, C; 1800"
}
