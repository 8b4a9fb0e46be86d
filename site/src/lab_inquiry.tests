import test_tabs { BrowserTab, css }
import ./helpers { hour_shown, open_saved, plotted, skip_to, store_save }
import ./rules/bookmark
import ./rules/calendar { Hour, march }
import ./rules/controls { Control }
import ./rules/plays { bulking, play, spoiled_late }
import ./rules/run { Run }

with test_tabs

const legend = "That's the dashed line and the hollow dots on the charts."

fn open_failures(run: Run) -> BrowserTab {
  tab = open_saved(run)
  tab.click("Why the lab failed")
  tab
}

fn has_nothing_to_explain(tab: BrowserTab) -> Bool {
  tab.count(css(".summary, .cause")) == 0 and tab.has_text(css(".binder"), "nothing to explain")
}

fn listed(tab: BrowserTab) -> List<Text> { tab.texts(css(".summary option")) }

fn headlines(tab: BrowserTab) -> List<Text> { tab.texts(css(".cause strong")) }

// A failure is listed and opened as it's reported.

test "a failure is explained from the hour when it's reported" {
  tab = open_failures(play(:blower, [], march(12, 9)))
  expect has_nothing_to_explain(tab) and not tab.screen().contains("13.1")
  tab.click("+1 hour")
  expect tab.texts(css(".summary option, #finding"))
    == ["Ammonia, Mar 10, 10:00", "13.1 mg/L, against a limit of 4.0. Reported on Mar 12, 10:00."]
  expect tab.texts(css(".cause strong, .cause small, #otherwise")) == [
    "You left the air at 60% when a blower failed",
    "Mar 9, 13:00",
    "Replayed with the air at 100%, that sample has 2.5 mg/L instead of 13.1 mg/L, and passes. {legend}",
    "A blower failed",
    "Mar 9, 13:00",
  ]

  tab.click(css(".cause:not([aria-expanded=true])"))
  expect tab.has_text(css("#otherwise"), "without the blower failure, that sample has 1.9 mg/L")
}

test "the newest failure is opened as it arrives, at its leading cause, and so are the late ones" {
  set_time_limit(120s)
  tab = open_failures(play(:blower, [], march(21, 9)))
  tab.type("Lab failure", "Ammonia, Mar 10, 10:00")
  tab.click(css(".cause:not([aria-expanded=true])"))
  skip_to(tab, march(22, 8))
  expect listed(tab) == [
    "Ammonia, Mar 10, 10:00",
    "Bulkiness, Mar 11, 10:00",
    "Ammonia, Mar 13, 10:00 (still over)",
    "Uneaten waste, Mar 10, 10:00",
    "Bulkiness, Mar 14, 10:00 (still over)",
    "Bulkiness, Mar 17, 10:00 (still over)",
    "Ammonia, Mar 19, 10:00",
  ]
  expect tab.value("Lab failure") == "6"
    and headlines(tab) == [
      "You left the air at 60% when a blower failed",
      "You left the return flow at 275 m³/h as a storm arrived",
      "A blower failed",
    ]
  expect tab.has_text(css("#otherwise"), "2.5 mg/L instead of 4.9 mg/L")
  expect tab.is_visible("Shift over: 10 results are still in the lab")

  tab.click("Wait for the lab")
  expect hour_shown(tab) == march(27, 8) and tab.texts(css(".scorecard strong"))[1] == "19"
  expect listed(tab)[7..] == ["Uneaten waste, Mar 18, 10:00"] and tab.value("Lab failure") == "7"
}

test "going to another tab's save explains that one's failure" {
  set_time_limit(120s)
  tab = open_failures(play(:blower, [], march(12, 10)))
  other = play(:blower, [(march(9, 13), :air, 100), (march(9, 20), :air, 50)], march(12, 10))
  store_save(tab, bookmark.of(other))
  tab.click("Go to the saved shift")
  expect headlines(tab)[0] == "You lowered the air from 100 to 50%"
}

// Each cause says what its replay found.

test "a replay that still fails says so, and a young sludge gets its warning" {
  set_time_limit(120s)
  sams = "Sam raised sludge removal from 12 to 35% a day"
  hers = "You left sludge removal at 35% a day when you took over a young sludge"
  tab = open_failures(Run(:stripped))
  tab.click("+1 day")
  expect hour_shown(tab) == march(8, 10) and headlines(tab) == [sams]
  expect tab.is_visible("Go back to the handover") and tab.count(css("article .alert")) == 0

  skip_to(tab, march(11, 10))
  tab.type("Lab failure", "Ammonia, Mar 9, 10:00 (still over)")
  expect headlines(tab) == [sams, hers]
  tab.type("Sludge removal", "5")
  expect tab.has_text(css("article .alert"), "don't remove more")
  tab.click(css(".cause", showing: hers))
  expect tab.has_text(css("#otherwise"), "5.8 mg/L instead of 8.5 mg/L, but still fails.")
  expect tab.count(css("article .alert")) == 0
}

test "a cut's replay ends at a second that's exactly as large, and runs on past a smaller one" {
  set_time_limit(120s)
  (second, figures) =
    each((30, "122.9 mL/g instead of 172.1 mL/g"), (35, "92.0 mL/g instead of 171.8 mL/g"))
  cuts: List<(Hour, Control, Int)> = [
    (march(8, 8), :air, 45),
    (march(9, 2), :return_flow, 600),
    (march(9, 20), :air, second),
  ]
  tab = open_failures(play(:first_storm, cuts, march(13, 8)))
  tab.click("Wait for the lab")
  tab.type("Lab failure", "Bulkiness, Mar 10, 10:00")
  expect headlines(tab) == ["You lowered the air from 60 to 45%"]
  expect tab.has_text(css("#otherwise"), "that sample has {figures}, and passes.")
}

test "a failure that no one thing accounts for says so" {
  set_time_limit(120s)
  tab = open_failures(play(:month, [(march(9, 8), :removal, 36)], march(25, 10)))
  tab.type("Lab failure", "Ammonia, Mar 23, 10:00 (still over)")
  expect tab.is_visible("No one action or upset explains much of this result.")
  expect tab.count(css(".cause, .replay, .ring")) == 0
}

// The charts show the open cause.

test "the charts show the lab's open cause in place of the cloudy one, while its tab is open" {
  set_time_limit(120s)
  tab = open_saved(play(:stripped, [], march(14, 10)))
  cloudy_replay = tab.attribute(css("#age .replay"), "d")
  expect tab.count(css(".ring")) == 0

  tab.click("Why the lab failed")
  tab.type("Lab failure", "Ammonia, Mar 12, 10:00 (still over)")
  expect tab.has_text(css(".open strong"), "You left sludge removal at 35%")
  expect tab.texts(css("#ammonia .tick"))[0] == "16"
  expect tab.count(css("#ammonia .ring")) == 5 and tab.count(css(".ring")) == 5
  for day, value in [6.9, 5.8, 4.6, 3.8, 3.2] {
    hour = march(8 + day, 10)
    expect tab.attribute(css(`.ring[d^="M ` + "{hour} \"]"), "d")
      == "M {hour} {(100.0 - 100.0 * value / 16.0).round_to(1)} h 0"
  }

  spared = play(:stripped, [(march(8, 8), :removal, 5)], march(12, 10))
  ages = plotted(tab, "#age .replay", 10.0)
  expect ages.size == march(12, 10) + 1 and ages[ages.size - 1].is_near(spared.gauges().age, 0.01)
  expect tab.attribute(css("#age .origin"), "d") == "M 176 0 V 100"

  tab.click(css(".cause", showing: "Sam raised"))
  expect tab.count(css("#ammonia .ring")) == 11
  expect tab.attribute(css("#age .origin"), "d") == "M 33 0 V 100"

  tab.click("Lab")
  expect tab.count(css(".ring")) == 0 and tab.attribute(css("#age .replay"), "d") == cloudy_replay
}

test "with no failure to explain, its tab leaves the charts without a replay" {
  tab = open_failures(Run(:first_storm))
  expect has_nothing_to_explain(tab) and tab.count(css(".replay, .origin, .ring")) == 0
}

// She can go back to a cause's hour.

test "she's offered the hour of the raise that failed the test, and not of the tip before it" {
  set_time_limit(120s)
  var run = bulking(12, march(12, 10))
  run.set(:removal, 15)
  run.advance_to(march(14, 10))
  run.set(:removal, 35)
  run.advance_to(march(20, 10))
  tab = open_failures(run)
  expect tab.has_text(css("#finding"), "4.3 mg/L, against a limit of 4.0. Reported on Mar 20")
  expect headlines(tab)
    == ["You raised sludge removal from 15 to 35% a day", "Sam lowered the air from 60 to 45%"]
  expect tab.has_text(css("#otherwise"), "has 1.9 mg/L instead of 4.3 mg/L, and passes.")
  tab.click("Go back to that hour")
  tab.click("Go back")
  expect hour_shown(tab) == march(14, 10) and tab.value("Sludge removal") == "15"
}

test "going back from a late failure undoes the wait, and she's asked to wait again" {
  set_time_limit(120s)
  tab = open_failures(spoiled_late())
  expect has_nothing_to_explain(tab)
  tab.click("Wait for the lab")
  tab.reload()
  tab.click("Why the lab failed")
  expect listed(tab).size == 3
  for entry in listed(tab) {
    tab.type("Lab failure", entry)
    expect tab.texts(css(".open strong")) == ["You lowered the air from 60 to 35%"]
    expect headlines(tab).size == (if entry.starts_with("Bulkiness") { 2 } else { 1 })
  }

  tab.click("Go back to that hour")
  tab.click("Go back")
  expect hour_shown(tab) == march(11, 12) and has_nothing_to_explain(tab)
  expect tab.texts(css(".scorecard strong"))[1] == "0"
  skip_to(tab, march(13, 8))
  expect tab.is_visible("Wait for the lab") and hour_shown(tab) == march(13, 8)
}
