// Steps that the page tests share.
import test_tabs { BrowserTab, css }
import ./rules/calendar { Hour, march }

// Reads the clock, which says something like "Mon Mar 8, 08:00".
pub fn hour_shown(tab: BrowserTab) -> Hour {
  words = tab.texts(css("#now"))[0].replace(",", "").replace(":00", "")
  [_, "Mar", day, hour] = words.split(' ').list() else panic("the clock has another form")
  march(day.to_int() else panic("no day"), hour.to_int() else panic("no hour"))
}

pub fn skip_to(tab: BrowserTab, hour: Hour) {
  while hour_shown(tab) < hour {
    tab.click(if hour - hour_shown(tab) >= 24 { "+1 day" } else { "+1 hour" })
  }
}
