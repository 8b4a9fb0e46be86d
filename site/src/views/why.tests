import test_tabs { BrowserTab, css, open_tab }
import ../helpers { hour_shown, open_saved, plotted, skip_to, start_shift }
import ../rules/calendar { Hour, march, stamp }
import ../rules/controls { Control }
import ../rules/plays { play, restless }

with test_tabs

fn headlines(tab: BrowserTab) -> List<Text> { tab.texts(css(".cause strong")) }

// The open story's lines, each with its hour.
fn story_lines(tab: BrowserTab) -> List<Text> { tab.texts(css("article li")) }

// What the open story says would have been, without the legend that follows that.
fn replay_sentence(tab: BrowserTab) -> Text {
  tab.texts(css("#otherwise"))[0].replace(" That's the dashed line on the charts.", "")
}

// A spell is explained, and marked on the charts.

test "Sam's cloudy spell is explained from the start, and marked on the charts" {
  tab = open_tab("/")
  expect headlines(tab) == ["Sam lowered the return flow from 275 to 175 m³/h", "A storm arrived"]
  expect tab.texts(css(".cause small")) == ["2 days earlier", "9 hours earlier"]
  expect tab.texts(css("article time"))
    == ["Mar 3, 09:00", "Mar 5, 09:00", "Mar 5, 11:00", "Mar 5, 13:00"]
  expect tab.attribute(css("#layer .origin"), "d") == "M 57 0 V 100"

  // The first cloudy reading, at hour 109, is of the hour that began at 108.
  expect tab.count(css(`#layer .spell[x="108"][width="7"]`)) == 1

  cloudy = plotted(tab, "#cloudiness .line", 120.0).count(value => value > 30.0)
  expect tab.texts(css("#extent")) == ["Cloudy for {cloudy} hours, peaking at 105 mg/L."]
  expect plotted(tab, "#cloudiness .replay", 120.0).all(value => value < 13.5)
  expect plotted(tab, "#inflow .replay", 2000.0)[110] > 1000.0

  tab.click(css(".cause", showing: "A storm arrived"))
  expect tab.attribute(css("#layer .origin"), "d") == "M 100 0 V 100"
  expect plotted(tab, "#inflow .replay", 2000.0)[110] < 500.0
}

test "while the discharge has stayed clear, there's nothing to explain" {
  tab = open_saved(play(:blower, [], handover))
  expect tab.is_visible(
    "The discharge has stayed clear. If it turns cloudy, this will trace the trouble back to what caused it."
  )
}

test "a spell with no cause to name says so, and has no dashed line" {
  set_time_limit(120s)
  moves = [(march(23, 2), Control.removal, 32), (march(30, 18), Control.air, 80)]
  tab = open_saved(play(:month, moves, march(34, 5)))
  expect tab.value("Cloudy spell") == "{march(33, 5)}"
  expect tab.is_visible("No one action explains much of this. It took many together.")
  expect tab.count(css(".cause, .replay, .origin")) == 0
}

// The causes are listed, each with what its replay found.

test "a move that's undone alone is replayed only until her next change, even a step back" {
  set_time_limit(120s)
  raised = (march(9, 13), Control.air, 100)
  moves = [raised, (march(10, 8), Control.air, 20), (march(10, 22), Control.air, 70)]
  tab = open_saved(play(:blower, moves, march(11, 17)))
  expect tab.value("Cloudy spell") == "{march(10, 17)}"
  expect headlines(tab) == ["You lowered the air from 100 to 20%", "A blower failed"]
  expect replay_sentence(tab)
    == "Replayed with the air at 100%, the spell's first day averages 15 mg/L instead of 40 mg/L, and the water stays clear."

  // That replay keeps her 70%. With 100% throughout, the water is clearer still.
  throughout = play(:blower, [raised], march(11, 16)).cloudiness()[march(10, 17)..]
  expect (throughout.sum() / 24.0).round() == 8.0
}

test "each of a pair is listed, and its sentence names itself before the other" {
  set_time_limit(120s)
  hers = "You lowered the air from 60 to 40%"
  sams = "Sam raised sludge removal from 12 to 35% a day"
  (air, removal) = ("with the air at 60%", "with sludge removal at 12% a day")
  outcome = "that day averages 8 mg/L instead of 57 mg/L, and the water stays clear."
  tab = open_saved(play(:stripped, [(march(9, 2), :air, 40)], march(15, 1)))
  tab.type("Cloudy spell", "Mar 14, 01:00 (still cloudy)")
  expect headlines(tab) == [hers, sams]
  expect replay_sentence(tab) == "Replayed both {air} and {removal}, {outcome}"
  expect tab.attribute(css("#layer .origin"), "d") == "M {march(9, 2)} 0 V 100"

  tab.click(css(".cause", showing: sams))
  expect replay_sentence(tab) == "Replayed both {removal} and {air}, {outcome}"
  expect tab.attribute(css("#layer .origin"), "d") == "M {march(2, 9)} 0 V 100"
}

test "the cut that clouded the water is still open a day later, with the hour its replay clouds" {
  set_time_limit(120s)
  moves: List<(Hour, Control, Int)> = [
    (march(9, 13), :air, 100), (march(13, 1), :air, 60), (march(17, 10), :air, 0),
  ]
  tab = open_saved(play(:blower, moves, march(18, 19)))
  expect tab.texts(css(".cause strong, .cause small"))
    == ["You lowered the air from 60 to 0%", "9 hours earlier", "A storm arrived", "made it worse"]
  expect tab.texts(css("#otherwise")) == [
    "Replayed with the air at 60%, this spell doesn't begin until Mar 18, 04:00. That's the dashed line on the charts.",
  ]
}

test "a move that barely made the difference is named once a brief spell has cleared" {
  set_time_limit(120s)
  tab = open_tab("/")
  start_shift(tab, "The failed blower")
  for (hour, control, value) in [
    (march(9, 11), "Air", "90"),
    (march(9, 21), "Air", "20"),
    (march(10, 20), "Air", "5"),
    (march(11, 21), "Return flow", "600"),
    (march(13, 11), "Air", "50"),
  ] {
    skip_to(tab, hour)
    tab.type(control, value)
  }

  skip_to(tab, march(18, 12))
  expect headlines(tab) == ["You lowered the air from 90 to 20%", "A storm arrived"]
  tab.click("+1 hour")
  expect headlines(tab) == [
    "You lowered the air from 20 to 5%",
    "You lowered the air from 90 to 20%",
    "A storm arrived",
  ]
}

// The open story leads from its cause to the cloudy water.

test "a story has a line for each link of a long chain, in the order that they showed" {
  set_time_limit(120s)
  moves: List<(Hour, Control, Int)> = [
    (handover, :removal, 0),
    (handover, :return_flow, 900),
    (march(9, 13), :air, 100),
    (march(13, 1), :air, 60),
  ]
  expect story_lines(open_saved(play(:blower, moves, march(18, 14)))) == [
    "Mar 8, 08:00 You lowered sludge removal from 12 to 0% a day.",
    "Mar 9, 15:00 Oxygen was down to 0.9 mg/L, which weakens the flocs and favors filaments.",
    "Mar 12, 13:00 The settling layer had risen to 2.1 m.",
    "Mar 15, 14:00 At 3.1 m, the layer began to spill over the weir.",
    "Mar 15, 20:00 Sludge age was up to 7.1 days. Old flocs crumble into specks.",
    "Mar 17, 14:00 The discharge turned cloudy.",
  ]
}

test "a story of too much air says when the flocs began to tear" {
  tab = open_saved(play(:first_storm, [(handover, :air, 100)], march(9, 17)))
  expect headlines(tab) == ["You raised the air from 60 to 100%"]
  expect story_lines(tab)[1..] == [
    "Mar 8, 09:00 The rush of air began to tear the flocs apart.",
    "Mar 8, 17:00 The discharge turned cloudy.",
  ]
  expect replay_sentence(tab).contains("averages 8 mg/L instead of 37 mg/L")
}

test "a flare's story ends with the discharge growing cloudier still" {
  moves: List<(Hour, Control, Int)> = [
    (handover, :air, 50),
    (march(8, 17), :air, 5),
    (march(10, 5), :air, 90),
  ]
  tab = open_saved(play(:first_storm, moves, march(11, 11)))
  expect tab.value("Cloudy spell") == "{march(10, 11)}" and headlines(tab) == ["A storm arrived"]
  expect story_lines(tab)
    .has("Mar 10, 06:00 Inflow reached 857 m³/h, sweeping sludge into the settling tank.")
  expect story_lines(tab).last() == "Mar 10, 11:00 The discharge grew cloudier still."
}

test "an open story gains a lab result when it's reported, and loses it when she goes back" {
  set_time_limit(120s)
  evidence = "Filaments had spread. The lab later put this hour's bulkiness at 179.0 mL/g."
  tab = open_tab("/")
  start_shift(tab, "A month alone")
  tab.type("Return flow", "900")
  tab.type("Sludge removal", "12")
  skip_to(tab, march(12, 9))
  expect tab.has_text(css(".open strong"), "Sam lowered the air") and not tab.is_visible(evidence)
  tab.click("+1 hour")
  expect tab.is_visible(evidence)
  tab.click("Go back to the handover")
  tab.click("Go back")
  expect hour_shown(tab) == march(8, 8) and not tab.screen().contains("179.0")
}

// She can go back to a cause's hour.

test "a new spell takes over, and she can go back to where it began" {
  tab = open_tab("/")
  skip_to(tab, march(11, 8))
  expect tab.texts(css(".open strong"))
    == ["You left the return flow at 275 m³/h as a storm arrived"]
  tab.type("Cloudy spell", "Mar 5, 13:00")
  expect tab.has_text(css(".open strong"), "Sam lowered")
    and tab.is_visible("Go back to the handover")
  tab.type("Cloudy spell", tab.texts(css(".summary option"))[1])

  tab.click("Go back to that hour")
  tab.press("escape")
  expect hour_shown(tab) == march(11, 8)
  tab.click("Go back to that hour")
  tab.click("Go back")
  expect hour_shown(tab) == march(10, 2) and tab.has_text(css(".open strong"), "Sam lowered")

  tab.type("Return flow", "600")
  skip_to(tab, march(11, 8))
  expect tab.count(css(".summary option")) == 1
}

test "easing off in a storm is named, and she can go back to that hour" {
  tab = open_tab("/")
  for (hour, flow) in [(march(9, 2), "600"), (march(10, 8), "275")] {
    skip_to(tab, hour)
    tab.type("Return flow", flow)
  }

  skip_to(tab, march(11, 12))
  expect headlines(tab) == ["You lowered the return flow from 600 to 275 m³/h", "A storm arrived"]
  expect tab.texts(css(".cause small")) == ["4 hours earlier", "10 hours earlier"]
  expect tab.has_text(css("#otherwise"), "18 mg/L instead of 97 mg/L, and the water stays clear")
  tab.click("Go back to that hour")
  tab.click("Go back")
  expect hour_shown(tab) == march(10, 8) and tab.value("Return flow") == "600"
}

test "her cut of the air is named in place of Sam's, and she can go back to that hour" {
  tab = open_tab("/")
  start_shift(tab, "A month alone")
  tab.type("Return flow", "725")
  tab.type("Sludge removal", "12")
  skip_to(tab, march(9, 8))
  tab.type("Air", "20")
  skip_to(tab, march(10, 14))
  expect tab.texts(css(".cause strong, .cause small"))
    == ["You lowered the air from 45 to 20%", "6 hours earlier"]
  tab.click("Go back to that hour")
  tab.click("Go back")
  expect hour_shown(tab) == march(9, 8) and tab.value("Air") == "45"
}

test "going back to a mistake in a lull takes its explanation away, and the spell is short again" {
  set_time_limit(120s)
  moves = [(march(10, 20), Control.air, 20), (march(12, 0), Control.air, 60)]
  tab = open_saved(play(:first_storm, moves, march(13, 8)))
  expect story_lines(tab).last() == "Mar 11, 07:00 The discharge was still cloudy."
  tab.click("Go back to that hour")
  tab.click("Go back")
  expect hour_shown(tab) == march(10, 20) and tab.value("Air") == "60"
  expect tab.texts(css(".summary option")) == ["Mar 5, 13:00", "Mar 10, 11:00"]

  skip_to(tab, march(13, 8))
  expect tab.texts(css(".summary option")) == ["Mar 5, 13:00", "Mar 10, 11:00"]
  expect tab.texts(css("#extent")) == ["Cloudy for 9 hours, peaking at 140 mg/L."]
}

// An old lesson isn't left to be read as advice for a young sludge.

test "an old lesson about removing too little gets a warning once the sludge is young" {
  warning = "That was then. The sludge is below its target age now, so don't remove more."
  tab = open_tab("/")
  start_shift(tab, "A month alone")
  for (hour, is_young) in [(march(10, 14), false), (march(18, 18), true)] {
    skip_to(tab, hour)
    tab.type("Cloudy spell", "Mar 8, 14:00")
    tab.click(css(".cause", showing: "Sam lowered sludge removal from 12 to 6% a day"))
    expect tab.is_visible("Below target") == is_young and tab.is_visible(warning) == is_young
  }
}

test "a lesson about removing too much gets a warning once she's removing less than its replay" {
  tab = open_tab("/")
  start_shift(tab, "Stripped bare")
  expect tab.count(css("article .alert")) == 0
  tab.click("Lower sludge removal to 5% a day")
  expect tab.has_text(css("article .alert"), "don't remove more")
}

// A spell is explained again after three days, or after a lull and a move.

test "a long spell is explained again, and names the raise that kept it going" {
  set_time_limit(120s)
  tab = open_saved(
    play(:stripped, [(handover, :removal, 5), (march(11, 8), :removal, 30)], march(29, 8))
  )
  listed = tab.texts(css(".summary option"))
  expect listed
    == ["Mar 8, 01:00"] + [11, 14, 17, 20, 23, 26, 29].map(day => "Mar {day}, 01:00 (still cloudy)")
  extent = tab.texts(css("#extent"))
  expect extent[0].starts_with("Cloudy for 512 hours,")
  for entry in listed {
    tab.type("Cloudy spell", entry)
    expect tab.texts(css("#extent")) == extent
  }

  tab.type("Cloudy spell", "Mar 8, 01:00")
  expect headlines(tab) == ["Sam raised sludge removal from 12 to 35% a day"]

  tab.type("Cloudy spell", "Mar 14, 01:00 (still cloudy)")
  expect tab.texts(css(".open strong, .open small"))
    == ["You raised sludge removal from 5 to 30% a day", "3 days earlier"]
  expect tab.has_text(css("#otherwise"), "Replayed with sludge removal at 5% a day, that day")
  expect tab.has_text(css("#otherwise"), "instead of 40 mg/L, and the water stays clear.")
  replay = plotted(tab, "#cloudiness .replay", 80.0)
  expect replay.size == march(15, 1) and replay[march(14, 1)..].all(value => value <= 30.0)
  expect tab.texts(css(".scorecard strong"))[0] == "504"
}

test "a later explanation appears at its hour and is opened, without stopping the clock" {
  set_time_limit(120s)
  tab = open_saved(play(:stripped, [(handover, :removal, 5)], march(11, 0)))
  expect tab.texts(css(".summary option")) == ["Mar 8, 01:00"]
  tab.click("+1 hour")
  expect tab.value("Cloudy spell") == "{march(11, 1)}" and tab.count(css(".breaking")) == 0

  skip_to(tab, march(15, 0))
  expect tab.texts(css(".summary option")) == ["Mar 8, 01:00", "Mar 11, 01:00 (still cloudy)"]
  expect headlines(tab) == ["Sam raised sludge removal from 12 to 35% a day"]
  expect story_lines(tab).last() == "Mar 11, 01:00 The discharge was still cloudy."

  // The charts mark the whole spell, up to its last cloudy hour on Mar 13, 06:00.
  expect tab.count(css(`#layer .spell[x="168"][width="126"]`)) == 1
}

test "leaving Sam's removal alone is put down to her, and leads once it makes the difference" {
  set_time_limit(120s)
  sams = "Sam raised sludge removal from 12 to 35% a day"
  hers = "You left sludge removal at 35% a day when you took over a young sludge"
  tab = open_saved(play(:stripped, [], march(10, 12)))
  expect headlines(tab) == [sams]
  for _ in 0..2 { tab.click("+1 day") }

  // Only the lab's news of Mar 11, 10:00 has stopped the clock.
  expect hour_shown(tab) == march(12, 10)
  skip_to(tab, march(12, 12))
  expect headlines(tab) == [sams, hers]
  tab.click(css(".cause", showing: hers))
  expect tab.texts(css("article time"))[0] == "Mar 8, 08:00"
  expect tab.has_text(
    css("#otherwise"),
    "at 5% a day, that day averages 36 mg/L instead of 53 mg/L, though the water is still cloudy.",
  )

  skip_to(tab, march(15, 12))
  expect headlines(tab) == [hers, sams]
  expect tab.has_text(css("#otherwise"), "and the water stays clear.")
  tab.click("Go back to that hour")
  tab.click("Go back")
  expect hour_shown(tab) == handover and headlines(tab) == [sams]
}

test "a mistake in a spell's lull is explained when the water clouds again, as the same spell" {
  set_time_limit(120s)
  tab = open_saved(play(:first_storm, [(march(10, 20), :air, 20)], march(11, 6)))
  expect tab.texts(css(".summary option")) == ["Mar 5, 13:00", "Mar 10, 11:00"]
  tab.click("+1 hour")
  expect tab.value("Cloudy spell") == "{march(11, 7)}" and tab.count(css(".breaking")) == 0

  skip_to(tab, march(12, 0))
  tab.type("Air", "60")
  skip_to(tab, march(13, 8))
  expect tab.texts(css(".summary option"))
    == ["Mar 5, 13:00", "Mar 10, 11:00", "Mar 11, 07:00 (still cloudy)"]
  expect tab.texts(css(".open strong")) == ["You lowered the air from 60 to 20%"]
  expect tab.has_text(css("#otherwise"), "that day averages 8 mg/L instead of 42 mg/L")
  expect tab.has_text(css("#extent"), "Cloudy for 42 hours,")
}

test "water that clouds again isn't explained again if she has moved nothing in its spell" {
  set_time_limit(120s)
  run = play(:month, [(handover, :return_flow, 50)], march(11, 12))
  expect run.cloudiness()[march(10, 4)..march(10, 10)].all(reading => reading <= 30.0)
  expect run.gauges_at(march(10, 10)).cloudiness > 30.0
  expect open_saved(run).texts(css(".summary option"))
    == ["Mar 8, 11:00", "Mar 11, 12:00 (still cloudy)"]
}

test "a spell is explained again after three days, or a lull and a move, and at no other time" (
  seed: u16,
) {
  set_time_limit(120s)
  run = restless(seed)
  listed = open_saved(run).texts(css(".summary option"))
  var began = -72
  for hour, reading in run.cloudiness() {
    if listed.has(stamp(hour)) { began = hour }
    was_clear = run.cloudiness()[max(hour - 6, 0)..hour].all(earlier => earlier <= 30.0)
    has_moved = run.changes.any(change => max(began, handover) <= change.hour < hour)
    is_due = reading > 30.0 and (hour - began >= 72 or (was_clear and has_moved))
    expect listed.has("{stamp(hour)} (still cloudy)") == is_due
    if is_due { began = hour }
  }
}
