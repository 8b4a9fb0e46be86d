import test_tabs { css, open_tab, wait }
import ../helpers { plotted, skip_to, start_shift }
import ../rules/calendar { march }
import ../rules/run { Run }

with test_tabs

test "each chart draws its own gauge, up to the present hour" {
  tab = open_tab("/")
  stormy = Run(:first_storm).gauges_at(110)
  for (name, top, value) in [
    ("inflow", 2000.0, stormy.inflow), ("oxygen", 6.0, stormy.oxygen), ("layer", 4.0, stormy.layer),
    ("cloudiness", 120.0, stormy.cloudiness), ("age", 10.0, stormy.age),
  ] {
    values = plotted(tab, "#{name} .line", top)
    expect values.size == 177 and values[110].is_near(value, top / 1000.0)
    expect tab.texts(css("#{name} .tick"))[0] == "{top}"
  }
}

test "a reading says when it's out of range" {
  tab = open_tab("/")

  // From 07:00 to 08:00, the inflow is 420 × (1 + 0.15 × cos 105°).
  expect tab.texts(css("#inflow p > *")) == ["Inflow", "404 m³/h", "Normal"]
  expect tab.texts(css("#cloudiness p > *")) == ["Discharge solids", "8 mg/L", "Clear"]
  tab.type("Air", "0")
  tab.click("+1 hour")
  expect tab.texts(css("#oxygen .bad > *")) == ["Oxygen", "0.0 mg/L", "Low"]
}

test "the timeline has Sam's changes, and a storm only once it's forecast" {
  tab = open_tab("/")
  expect tab.attribute(css(".upset"), "data-tip") == "Storm, Mar 5, 04:00 to Mar 6, 04:00"
  expect tab.attribute(css(".change:last-child"), "data-tip")
    == "Return flow to 275 m³/h, Mar 6, 09:00"
  tab.click("+1 day")
  expect tab.attribute(css(".upset.forecast"), "data-tip")
    == "Storm, Mar 10, 02:00 to Mar 11, 10:00"
}

test "the timeline's marks line up with the charts' 296 hours" {
  tab = open_tab("/")
  for (mark, percent) in [
    (css(".date", text: "Mar 10"), "72.97%"),
    (css(".upset"), "33.78%"),
    (css(".change:last-child"), "43.58%"),
  ] {
    expect (tab.attribute(mark, "style") else "").contains(percent)
  }
}

test "pointing at one chart reads them all at that hour" {
  tab = open_tab("/")
  width = tab.bounding_box(css("#layer .plot")).width
  tab.point_at(css("#layer .plot"), width * 110.0 / 296.0, 10.0)

  // From 13:00 to 14:00, that's 420 × (1 + 0.15 × cos 15°), plus the storm's peak of 650.
  expect tab.texts(css("#inflow p > *")) == ["Inflow", "1131 m³/h", "Mar 5, 14:00"]
  tab.point_at(css("#layer .plot"), width - 2.0, 10.0)
  expect tab.texts(css("#inflow small")) == ["Mar 8, 08:00"]
  tab.hover("Run")
  expect tab.texts(css("#inflow small")) == ["Normal"]
}

test "the keyboard reads the charts at an earlier hour too" {
  tab = open_tab("/")
  tab.focus(css(".trends"))
  for name in List.filled(3, "pageup") + List.filled(7, "right") + ["left"] { tab.press(name) }

  expect tab.texts(css("#inflow p > *")) == ["Inflow", "1131 m³/h", "Mar 5, 14:00"]
  tab.press("escape")
  expect tab.texts(css("#inflow small")) == ["Normal"]
}

test "the keyboard shows what each mark on the timeline stands for" {
  tab = open_tab("/")
  tab.focus(css(".trends"))
  for (name, tip) in [
    ("tab", "Storm, Mar 5, 04:00 to Mar 6, 04:00"),
    ("tab", "Return flow to 275 m³/h, Mar 6, 09:00"),
    ("left", "Return flow to 175 m³/h, Mar 3, 09:00"),
  ] {
    tab.press(name)
    wait(1s)
    expect tab.is_visible(tip) and tab.texts(css("#inflow small")) == ["Normal"]
  }
}

test "whatever has a tooltip can be reached by Tab and the arrows" {
  tab = open_tab("/")
  start_shift(tab, "A month alone")
  for (control, value) in [("Air", "60"), ("Return flow", "900"), ("Sludge removal", "12")] {
    tab.type(control, value)
  }

  skip_to(tab, march(12, 16))
  tab.focus("How it works")
  var reached = Set<Text>()
  for _ in 0..30 {
    tab.press("tab")
    while tab.count(css("[data-tip]:focus")) == 1 {
      tip = tab.attribute(css(":focus"), "data-tip") else panic("no tip")
      if reached.has(tip) { break }
      reached.add(tip)
      tab.press("left")
    }
  }

  expect reached.size == tab.count(css("[data-tip]")) and reached.size == 6
}

test "the keys and the pointer give the same readings, from the first hour to the present" {
  set_time_limit(120s)
  hour = each(0, 1, 57, 175, 176)
  tab = open_tab("/")
  width = tab.bounding_box(css("#layer .plot")).width
  tab.point_at(css("#layer .plot"), width * (F64(hour) + 0.3) / 296.0, 10.0)
  pointed = tab.texts(css(".strip p"))
  tab.hover("Run")

  // A key that would go past either end stops there.
  tab.focus(css(".trends"))
  for name in ["right", "home", "left"] { tab.press(name) }
  for _ in 0..hour / 24 { tab.press("pagedown") }
  for _ in 0..hour % 24 { tab.press("right") }

  expect tab.texts(css(".strip p")) == pointed
  tab.press("tab")
  expect tab.texts(css("#inflow small")) == ["Normal"]
}
