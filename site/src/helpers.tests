// Steps that the page tests share.
import json
import test_tabs { BrowserTab, css, open_blank_tab }
import ./rules/bookmark { Bookmark }
import ./rules/calendar { Hour, march }
import ./rules/run { Run }

// Writes the save as another tab would. A tab that's frozen doesn't hear of it.
pub fn store_save(tab: BrowserTab, save: Bookmark, is_heard: Bool = true) {
  tab.store(:local, "bookmark", json.encode(save), is_heard: is_heard)
}

// Opens the page on a save of this run, which is quicker than clicking through its weeks.
pub fn open_saved(run: Run) -> BrowserTab {
  tab = open_blank_tab()
  store_save(tab, bookmark.of(run))
  tab.visit("/")
  tab
}

// Reads the clock, which says something like "Mon Mar 8, 08:00".
pub fn hour_shown(tab: BrowserTab) -> Hour {
  words = tab.texts(css("#now"))[0].replace(",", "").replace(":00", "")
  [_, "Mar", day, hour] = words.split(' ').list() else panic("the clock has another form")
  march(day.to_int() else panic("no day"), hour.to_int() else panic("no hour"))
}

pub fn skip_to(tab: BrowserTab, hour: Hour) {
  while hour_shown(tab) < hour {
    tab.click(if hour - hour_shown(tab) >= 24 { "+1 day" } else { "+1 hour" })
  }
}

// Reads a chart's line back into values, hour by hour.
pub fn plotted(tab: BrowserTab, selector: Str, top: F64) -> List<F64> {
  path = tab.attribute(css(selector), "d") else panic("no line")
  var values = List<F64>()
  for hour, point in path[2..].split(' ').list() {
    (x, y) = point.cut(',')
    expect x == "{hour}"
    values.push((100.0 - (y?.to_float() else panic("no height"))) * top / 100.0)
  }

  values
}

pub fn start_shift(tab: BrowserTab, title: Str) {
  tab.click(css("button", showing: "Shift: "))
  tab.click(css(".shift", showing: title))
}
