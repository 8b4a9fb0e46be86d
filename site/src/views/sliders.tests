import test_tabs { BrowserTab, css, open_blank_tab, wait }

with test_tabs

// A phone, scrolled to the sliders.
fn open_phone() -> BrowserTab {
  tab = open_blank_tab()
  tab.add_touch_screen()
  tab.resize(390, 740)
  tab.visit("/")
  tab.focus("Sludge removal")
  tab
}

fn shown(tab: BrowserTab) -> List<Text> { tab.texts(css(".slider strong")) }

// Sam made two changes.
fn her_marks(tab: BrowserTab) -> Int { tab.count(css(".change")) - 2 }

test "a swipe up from the removal slider scrolls the page, and isn't a move" {
  set_time_limit(120s)
  tab = open_phone()
  box = tab.bounding_box("Sludge removal")
  tab.finger_down("Sludge removal", box.width * 0.9, box.height / 2.0)
  tab.finger_move("Sludge removal", box.width * 0.9, box.height / 2.0 - 100.0)
  tab.finger_up()
  expect tab.bounding_box("Sludge removal").y < box.y - 50.0
  for _ in 0..2 {
    expect shown(tab)[2] == "12% a day" and tab.value("Sludge removal") == "12"
    expect her_marks(tab) == 0
    tab.reload()
  }
}
