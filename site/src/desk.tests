import json
import test_tabs { BrowserTab, css, open_tab, wait }
import ./helpers { hour_shown, skip_to, start_shift }
import ./rules/calendar { march, stamp }

with test_tabs

// The saved shift, as the tab's notice gives it. It's empty if there's no notice.
fn notice(tab: BrowserTab) -> List<Text> { tab.texts(css(".unsaved b")) }

fn shown(tab: BrowserTab) -> List<Text> {
  tab.texts(css("button", showing: "Shift: ")) + tab.texts(css("#now"))
}

// One tab plays Stripped bare for eleven days, and then an hour is played in a forgotten one.
fn played_and_forgotten() -> (BrowserTab, BrowserTab) {
  (played, forgotten) = (open_tab("/"), open_tab("/"))
  start_shift(played, "Stripped bare")
  skip_to(played, march(19, 8))
  forgotten.click("+1 hour")
  expect shown(forgotten) == ["Shift: First storm", "Mon Mar 8, 09:00"]
  (played, forgotten)
}

test "a click in a forgotten tab leaves the save alone, and that tab says so" {
  set_time_limit(120s)
  (played, forgotten) = played_and_forgotten()
  played.reload()
  expect shown(played) == ["Shift: Stripped bare", "Fri Mar 19, 08:00"] and notice(played) == []
  expect notice(forgotten) == ["Stripped bare at Mar 19, 08:00"]
  expect forgotten.is_visible("This shift isn't being saved.")
}

test "going to the saved shift resumes it paused, and that tab then saves" {
  set_time_limit(120s)
  (played, forgotten) = played_and_forgotten()
  forgotten.click("Run")
  forgotten.click("Go to the saved shift")
  wait(5s)
  expect shown(forgotten) == ["Shift: Stripped bare", "Fri Mar 19, 08:00"]
  expect notice(forgotten) == [] and notice(played) == []

  forgotten.click("+1 hour")
  expect notice(forgotten) == [] and notice(played) == ["Stripped bare at Mar 19, 09:00"]
  played.reload()
  expect hour_shown(played) == march(19, 9)
}

test "saving this one instead replaces the save, and the other tab is told" {
  set_time_limit(120s)
  (played, forgotten) = played_and_forgotten()
  forgotten.click("Save this one instead")
  expect notice(forgotten) == [] and notice(played) == ["First storm at Mar 8, 09:00"]
  expect shown(played) == ["Shift: Stripped bare", "Fri Mar 19, 08:00"]
  played.reload()
  expect shown(played) == ["Shift: First storm", "Mon Mar 8, 09:00"]
}

type Seat = left | middle | right
type Act = go_on | flip_air | start_over | start_another | reload | go_to_saved | save_instead

// A tab as it should be. It's in step if nobody else has saved since it loaded or wrote the save.
data Model { place: Bookmark = Bookmark {}, is_in_step: Bool = true }

fn stored(tab: BrowserTab) -> Bookmark {
  json.decode<Bookmark>(tab.stored(:local, "bookmark") else return Bookmark {})
}

fn perform(tab: BrowserTab, act: Act, edit model: Model, save: Bookmark) {
  var run = model.place.resume()
  match act {
    :go_on => {
      tab.click("+1 hour")
      run.advance_to(run.now() + 1)
    }
    :flip_air => {
      run.set(:air, if run.settings().air == 60 { 55 } else { 60 })
      tab.type("Air", "{run.settings().air}")
    }
    :start_over | :start_another => {
      run = Run(if act == :start_over { run.shift } else { :blower })
      start_shift(tab, run.shift.title)
    }
    :reload | :go_to_saved => {
      if act == :reload { tab.reload() } else { tab.click("Go to the saved shift") }
      (run, model.is_in_step) = (save.resume(), true)
    }
    :save_instead => {
      tab.click("Save this one instead")
      model.is_in_step = true
    }
  }

  model.place = bookmark.of(run)
}

test "whatever is done in three tabs, one's save is replaced from another only by choice" (
  steps: List<(Seat, Act)>,
) {
  set_time_limit(120s)
  tabs = Seat.all.map(_ => open_tab("/"))
  var models = List.filled(3, Model {}), save = Bookmark {}
  for (seat, act) in steps {
    at = Int(seat)
    if models[at].is_in_step and act is :go_to_saved | :save_instead { continue }
    perform(tabs[at], act, edit models[at], save)
    if models[at].is_in_step and models[at].place != save {
      save = models[at].place
      for other in 0..3 { models[other].is_in_step = other == at }
    }

    expect stored(tabs[at]) == save
    for i, tab in tabs {
      expect hour_shown(tab) == models[i].place.now
      named: List<Text> = ["{save.shift.title} at {stamp(save.now)}"]
      expect notice(tab) == (if models[i].is_in_step { [] } else { named })
    }
  }
}
