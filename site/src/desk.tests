import json
import random
import test_tabs { BrowserTab, css, open_blank_tab, open_tab, wait }
import ./helpers { hour_shown, open_saved, skip_to, start_shift, store_save }
import ./rules/calendar { march, stamp }
import ./rules/plays { play }

with test_tabs

// The saved shift, as the tab's notice gives it. It's empty if there's no notice.
fn notice(tab: BrowserTab) -> List<Text> { tab.texts(css(".unsaved span")) }

fn shown(tab: BrowserTab) -> List<Text> {
  tab.texts(css("button", showing: "Shift: ")) + tab.texts(css("#now"))
}

// One tab replaces another's save only by choice.

// One tab plays Stripped bare for eleven days, and then an hour is played in a forgotten one.
fn played_and_forgotten() -> (BrowserTab, BrowserTab) {
  (played, forgotten) = (open_tab("/"), open_tab("/"))
  start_shift(played, "Stripped bare")
  skip_to(played, march(19, 8))
  forgotten.click("+1 hour")
  expect shown(forgotten) == ["Shift: First storm", "Mon Mar 8, 09:00"]
  (played, forgotten)
}

test "a click in a forgotten tab leaves the save alone, and that tab says so" {
  set_time_limit(120s)
  (played, forgotten) = played_and_forgotten()
  played.reload()
  expect shown(played) == ["Shift: Stripped bare", "Fri Mar 19, 08:00"] and notice(played) == []
  expect notice(forgotten) == ["Stripped bare at Mar 19, 08:00"]
  expect forgotten.is_visible("This shift isn't being saved.")
}

test "going to the saved shift resumes it paused, and that tab then saves" {
  set_time_limit(120s)
  (played, forgotten) = played_and_forgotten()
  forgotten.click("Run")
  forgotten.click("Go to the saved shift")
  wait(5s)
  expect shown(forgotten) == ["Shift: Stripped bare", "Fri Mar 19, 08:00"]
  expect notice(forgotten) == [] and notice(played) == []

  forgotten.click("+1 hour")
  expect notice(forgotten) == [] and notice(played) == ["Stripped bare at Mar 19, 09:00"]
  played.reload()
  expect hour_shown(played) == march(19, 9)
}

test "saving this one instead replaces the save, and the other tab is told" {
  set_time_limit(120s)
  (played, forgotten) = played_and_forgotten()
  forgotten.click("Save this one instead")
  expect notice(forgotten) == [] and notice(played) == ["First storm at Mar 8, 09:00"]
  expect shown(played) == ["Shift: Stripped bare", "Fri Mar 19, 08:00"]
  played.reload()
  expect shown(played) == ["Shift: First storm", "Mon Mar 8, 09:00"]
}

type Act = go_on | flip_air | start_over | start_another | reload | go_to_saved | save_instead

// A tab as it should be. It's in step if nobody else has saved since it loaded or wrote the save.
data Model { place: Bookmark = Bookmark {}, is_in_step: Bool = true }

fn stored(tab: BrowserTab) -> Bookmark {
  json.decode<Bookmark>(tab.stored(:local, "bookmark") else return Bookmark {})
}

fn perform(tab: BrowserTab, act: Act, edit model: Model, save: Bookmark) {
  var run = model.place.resume()
  match act {
    :go_on => {
      tab.click("+1 hour")
      run.advance_to(run.now() + 1)
    }
    :flip_air => {
      run.set(:air, if run.settings().air == 60 { 55 } else { 60 })
      tab.type("Air", "{run.settings().air}")
    }
    :start_over | :start_another => {
      run = Run(if act == :start_over { run.shift } else { :blower })
      start_shift(tab, run.shift.title)
    }
    :reload | :go_to_saved => {
      if act == :reload { tab.reload() } else { tab.click("Go to the saved shift") }
      (run, model.is_in_step) = (save.resume(), true)
    }
    :save_instead => {
      tab.click("Save this one instead")
      model.is_in_step = true
    }
  }

  model.place = bookmark.of(run)
}

test "whatever is done in three tabs, one's save is replaced from another only by choice" {
  set_time_limit(120s)
  seed = each(0..6)
  tabs = List.filled_by(3, _ => open_tab("/"))
  var dice = random.new(seed), models = List.filled(3, Model {}), save = Bookmark {}
  for _ in 0..30 {
    (at, act) = (dice.below(3), Act.all[dice.below(Act.all.size)])
    if models[at].is_in_step and act is :go_to_saved | :save_instead { continue }
    perform(tabs[at], act, edit models[at], save)
    if models[at].is_in_step and models[at].place != save {
      save = models[at].place
      for other in 0..3 { models[other].is_in_step = other == at }
    }

    expect stored(tabs[at]) == save
    for i, tab in tabs {
      expect hour_shown(tab) == models[i].place.now
      named: List<Text> = ["{save.shift.title} at {stamp(save.now)}"]
      expect notice(tab) == (if models[i].is_in_step { [] } else { named })
    }
  }
}

test "of two tabs that run at once, the one that moved first keeps the save" {
  (first, second) = (open_tab("/"), open_tab("/"))
  first.click("Run")
  wait(50ms)
  second.click("Run")
  wait(500ms)
  first.click("Pause")
  wait(500ms)
  second.click("Pause")
  expect hour_shown(first) == march(8, 12) and hour_shown(second) == march(8, 16)
  expect stored(first).now == march(8, 12)
  expect notice(first) == [] and notice(second) == ["First storm at Mar 8, 12:00"]
}

test "a tab that was frozen while another saved finds out before it writes" {
  tab = open_tab("/")
  tab.click("+1 hour")
  other = Bookmark { shift: :month, now: march(9, 3) }
  store_save(tab, other, is_heard: false)
  tab.click("+1 hour")
  expect stored(tab) == other and notice(tab) == ["A month alone at Mar 9, 03:00"]

  store_save(tab, Bookmark { ..other, now: march(9, 7) }, is_heard: false)
  tab.click("Go to the saved shift")
  expect hour_shown(tab) == march(9, 7) and notice(tab) == []
}

test "a wait for the lab in one tab is a save, which another is told of and can go to" {
  waiting = open_saved(play(:first_storm, [], march(13, 8)))
  other = open_tab("/")
  waiting.click("Wait for the lab")
  expect notice(other) == ["First storm at Mar 18, 08:00"] and hour_shown(other) == march(13, 8)
  other.click("Go to the saved shift")
  expect hour_shown(other) == march(18, 8) and other.is_visible("Shift over: you met 3 of 4 goals")
}

// A tab that's alone never has the notice.

test "a lone tab never has the notice, whatever save it opened" {
  text = each(
    `{"shift": "picnic"}`,
    "not JSON",
    `{"now": 3, "changes": [{"hour": 3, "control": "air", "value": 999}]}`,
  )
  tab = open_blank_tab()
  tab.store(:local, "bookmark", text)
  tab.visit("/")
  expect notice(tab) == [] and tab.stored(:local, "bookmark") == text
  for _ in 0..2 { tab.click("+1 hour") }

  expect notice(tab) == [] and stored(tab) == Bookmark { now: march(8, 10) }
}

test "a lone tab has no notice if its save is erased or spoiled while it plays" {
  (text, is_heard) = (each<Text?>(none, "not JSON"), each(true, false))
  tab = open_tab("/")
  tab.click("+1 hour")
  tab.store(:local, "bookmark", text, is_heard: is_heard)
  tab.click("+1 hour")
  expect notice(tab) == [] and stored(tab).now == march(8, 10)
  expect tab.stored(:local, "bookmark.unread") == text
}

test "a lone tab has no notice if the browser has no room for a while" {
  tab = open_tab("/")
  tab.click("+1 hour")
  tab.set_storage_full(true)
  tab.type("Air", "55")
  for _ in 0..2 { tab.click("+1 hour") }

  expect notice(tab) == [] and stored(tab).now == march(8, 9)
  tab.set_storage_full(false)
  tab.click("+1 hour")
  expect notice(tab) == [] and stored(tab).now == march(8, 12)
}

// Going to another save leaves nothing of the old run's explanation.

test "going to a save of the same shift and hour explains that one, and not the one that was left" {
  set_time_limit(120s)
  tab = open_saved(play(:stripped, [], march(15, 8)))
  expect tab.has_text(css(".open strong"), "You left sludge removal at 35%")
  other = play(:stripped, [(march(8, 8), :removal, 5), (march(11, 8), :removal, 30)], march(15, 8))
  store_save(tab, bookmark.of(other))
  tab.click("Go to the saved shift")
  expect tab.texts(css(".open strong")) == ["You raised sludge removal from 5 to 30% a day"]
}

test "going to another save drops a lab result that only the run that was left has had" {
  set_time_limit(120s)
  moves = [(march(8, 8), Control.return_flow, 900), (march(8, 8), Control.removal, 12)]
  var runs = List<Run>()
  for sampled in [march(9, 9), march(8, 9)] {
    var run = play(:month, moves, sampled)
    run.take_sample()
    run.advance_to(march(12, 9))
    runs.push(run)
  }

  tab = open_saved(runs[0])
  expect tab.has_text(css("article"), "The lab later put")
  store_save(tab, bookmark.of(runs[1]))
  tab.click("Go to the saved shift")
  expect hour_shown(tab) == march(12, 9) and not tab.has_text(css("article"), "The lab later put")
}
