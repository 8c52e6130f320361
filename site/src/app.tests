import test_tabs { css, open_tab }

with test_tabs

test "the first plant is drawn with its machines, halls and valves" {
  tab = open_tab("/")
  expect tab.texts(css(".drawing .tag")).join(" ") == "CH1 CH2 CH3 P1 P2 P3 A1 A2 B1 B2 C1 C2 D1 D2"
  expect tab.texts(css(".caption text")) == ["Pumps", "3 × 50 L/s", "Chillers", "3 × 1,200 kW"]
  expect tab.texts(css(".room .reading")) == ["700 kW", "600 kW", "500 kW", "400 kW"]
  expect tab.count(css(".drawing .valve")) == 14 * 4
}
