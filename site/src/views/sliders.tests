import test_tabs { BrowserTab, css, open_blank_tab, wait }
import ../helpers { hour_shown }
import ../rules/controls { Control }

with test_tabs

// A phone, scrolled to the sliders.
fn open_phone() -> BrowserTab {
  tab = open_blank_tab()
  tab.add_touch_screen()
  tab.resize(390, 740)
  tab.visit("/")
  tab.focus("Sludge removal")
  tab
}

fn shown(tab: BrowserTab) -> List<Text> { tab.texts(css(".slider strong")) }

// Sam made two changes.
fn her_marks(tab: BrowserTab) -> Int { tab.count(css(".change")) - 2 }

test "a swipe up from the removal slider scrolls the page, and isn't a move" {
  set_time_limit(120s)
  tab = open_phone()
  box = tab.bounding_box("Sludge removal")
  tab.finger_down("Sludge removal", box.width * 0.9, box.height / 2.0)
  tab.finger_move("Sludge removal", box.width * 0.9, box.height / 2.0 - 100.0)
  tab.finger_up()
  expect tab.bounding_box("Sludge removal").y < box.y - 50.0
  for _ in 0..2 {
    expect shown(tab)[2] == "12% a day" and tab.value("Sludge removal") == "12"
    expect her_marks(tab) == 0
    tab.reload()
  }
}

// Puts a finger a share of the way along a slider, rests it there, and slides it through these
// offsets from where it came down.
fn slide(tab: BrowserTab, label: Str, share: F64, offsets: [(F64, F64)]) {
  box = tab.bounding_box(label)
  (x, y) = (box.width * share, box.height / 2.0)
  tab.finger_down(label, x, y)
  wait(500ms)
  for (dx, dy) in offsets { tab.finger_move(label, x + dx, y + dy) }
}

fn values(tab: BrowserTab) -> List<Text> { Control.all.map(control => tab.value(control.label)) }

test "no swipe that scrolls is a move, however it wanders, even while the clock runs" {
  set_time_limit(120s)
  label = each("Air", "Return flow", "Sludge removal")
  tab = open_phone()
  tab.type("Speed", "Slow")
  tab.click("Run")
  swipes: List<(F64, List<(F64, F64)>)> = [
    (0.1, [(0.0, -60.0)]),
    (0.9, [(0.0, 60.0)]),
    (0.5, [(59.0, -60.0)]),
    (0.8, [(-57.0, 60.0)]),
    (0.7, [(10.0, 0.0), (12.0, -60.0)]),
    (0.2, [(0.0, 40.0), (150.0, 60.0)]),
  ]
  for (share, offsets) in swipes {
    (top, hour) = (tab.bounding_box(label).y, hour_shown(tab))
    slide(tab, label, share, offsets)
    tab.finger_up()
    expect tab.bounding_box(label).y != top and hour_shown(tab) > hour
    expect shown(tab) == ["60%", "275 m³/h", "12% a day"] and values(tab) == ["60", "275", "12"]
    expect her_marks(tab) == 0
  }
}

test "a second finger on a slider during a scroll is no move, even if it stays after the first" {
  set_time_limit(120s)
  first = each("Air", "Sludge removal")
  tab = open_phone()
  slide(tab, first, 0.1, [(0.0, -40.0)])
  tab.finger_down("Sludge removal", 300.0, 20.0, finger: 2)
  tab.finger_up()
  tab.finger_move("Sludge removal", 280.0, -40.0, finger: 2)
  tab.finger_up(finger: 2)
  expect values(tab) == ["60", "275", "12"] and her_marks(tab) == 0
}

test "a tap sets a slider, and a sideways drag sets it on the way" {
  set_time_limit(120s)
  tab = open_phone()
  tab.tap("Sludge removal")
  expect shown(tab)[2] == "20% a day" and her_marks(tab) == 1
  slide(tab, "Sludge removal", 0.5, [(-170.0, 10.0)])
  expect shown(tab)[2] == "0% a day"
  tab.finger_move("Sludge removal", 345.0, -60.0)
  tab.finger_up()
  tab.reload()
  expect values(tab) == ["60", "275", "40"] and her_marks(tab) == 1
}

test "after a swipe, a slider still follows the keys, the mouse and a tip" {
  set_time_limit(120s)
  tab = open_phone()
  slide(tab, "Air", 0.1, [(0.0, -60.0)])
  tab.finger_up()
  tab.press_in("Air", "right")
  expect shown(tab)[0] == "65%"

  box = tab.bounding_box("Air")
  tab.point_at("Air", box.width / 2.0, box.height / 2.0)
  tab.pointer_down()
  expect shown(tab)[0] == "50%"
  tab.point_at("Air", box.width + 10.0, 80.0)
  expect shown(tab)[0] == "100%"
  tab.pointer_up()

  tab.click("Lower the air to 60%")
  expect values(tab)[0] == "60" and her_marks(tab) == 0
}

test "a finger that's resting on a slider as the shift ends leaves nothing behind" {
  set_time_limit(120s)
  tab = open_phone()
  tab.store(:local, "bookmark", `{"now": 295}`)
  tab.reload()
  tab.focus("Air")
  slide(tab, "Air", 0.1, [])
  tab.press("h")
  tab.finger_up()
  expect tab.is_disabled("Air") and values(tab) == ["60", "275", "12"]
  tab.click("Wait for the lab")
  wait(1s)
  tab.click("Try it again")
  tab.press_in("Air", "right")
  expect shown(tab)[0] == "65%"
}
