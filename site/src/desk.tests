import test_tabs { BrowserTab, css, open_tab, wait }
import ./helpers { hour_shown, skip_to, start_shift }
import ./rules/calendar { march }

with test_tabs

// The saved shift, as the tab's notice gives it. It's empty if there's no notice.
fn notice(tab: BrowserTab) -> List<Text> { tab.texts(css(".unsaved b")) }

fn shown(tab: BrowserTab) -> List<Text> {
  tab.texts(css("button", showing: "Shift: ")) + tab.texts(css("#now"))
}

// One tab plays Stripped bare for eleven days, and then an hour is played in a forgotten one.
fn played_and_forgotten() -> (BrowserTab, BrowserTab) {
  (played, forgotten) = (open_tab("/"), open_tab("/"))
  start_shift(played, "Stripped bare")
  skip_to(played, march(19, 8))
  forgotten.click("+1 hour")
  expect shown(forgotten) == ["Shift: First storm", "Mon Mar 8, 09:00"]
  (played, forgotten)
}

test "a click in a forgotten tab leaves the save alone, and that tab says so" {
  set_time_limit(120s)
  (played, forgotten) = played_and_forgotten()
  played.reload()
  expect shown(played) == ["Shift: Stripped bare", "Fri Mar 19, 08:00"] and notice(played) == []
  expect notice(forgotten) == ["Stripped bare at Mar 19, 08:00"]
  expect forgotten.is_visible("This shift isn't being saved.")
}

test "going to the saved shift resumes it paused, and that tab then saves" {
  set_time_limit(120s)
  (played, forgotten) = played_and_forgotten()
  forgotten.click("Run")
  forgotten.click("Go to the saved shift")
  wait(5s)
  expect shown(forgotten) == ["Shift: Stripped bare", "Fri Mar 19, 08:00"]
  expect notice(forgotten) == [] and notice(played) == []

  forgotten.click("+1 hour")
  expect notice(forgotten) == [] and notice(played) == ["Stripped bare at Mar 19, 09:00"]
  played.reload()
  expect hour_shown(played) == march(19, 9)
}

test "saving this one instead replaces the save, and the other tab is told" {
  set_time_limit(120s)
  (played, forgotten) = played_and_forgotten()
  forgotten.click("Save this one instead")
  expect notice(forgotten) == [] and notice(played) == ["First storm at Mar 8, 09:00"]
  expect shown(played) == ["Shift: Stripped bare", "Fri Mar 19, 08:00"]
  played.reload()
  expect shown(played) == ["Shift: First storm", "Mon Mar 8, 09:00"]
}
