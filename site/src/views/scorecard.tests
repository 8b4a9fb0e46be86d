import test_tabs { css, open_tab, wait }
import ../helpers { hour_shown, open_saved, skip_to, start_shift }
import ../rules/calendar { march }
import ../rules/plays { play, spoiled_late }

with test_tabs

const ten_to_come = "Shift over: 10 results are still in the lab"

test "a shift that's run well meets every goal, and leads on to the next" {
  tab = open_tab("/")
  skip_to(tab, march(10, 2))
  tab.click("Raise the return flow to 600 m³/h")
  skip_to(tab, march(11, 10))
  tab.type("Return flow", "275")
  skip_to(tab, march(13, 8))

  // That's 120 hours at 112 kW, and 26 kW more for the 32 hours of the storm.
  expect tab.texts(css(".scorecard strong"))[..3] == ["0", "0", "14,272"]
  expect tab.texts(css(".report h2, .report p")) == [ten_to_come] and tab.count(css(".passed")) == 0
  tab.click("Wait for the lab")
  expect tab.is_visible("Shift over: you met 4 of 4 goals")
  expect tab.is_disabled("Run") and tab.is_disabled("+1 hour") and tab.is_disabled("Air")
  tab.click("Next: The failed blower")
  expect tab.texts(css("#now, #left")) == ["Mon Mar 8, 08:00", "14 days left"]
  expect tab.count(css(".replay, .cause")) == 0
}

test "a shift that's left alone says which goal it missed" {
  tab = open_tab("/")
  skip_to(tab, march(13, 8))
  expect tab.texts(css(".report h2, .report p")) == [ten_to_come]
  tab.click("Wait for the lab")
  expect tab.texts(css(".report h2, .report p"))
    == ["Shift over: you met 3 of 4 goals", "Cloudy hours: 9 (2 allowed)"]
  expect tab.has_text(css("#extent"), "Cloudy for 9 hours")
  tab.click("Try it again")
  expect hour_shown(tab) == march(8, 8) and tab.count(css(".missed")) == 0
}

test "a late mistake is scored once she has waited, and a reload remembers the wait" {
  tab = open_saved(spoiled_late())
  expect tab.texts(css(".report h2, .report p")) == [ten_to_come]
  expect tab.texts(css(".scorecard strong"))[1] == "0" and tab.count(css(".awaited")) == 10
  tab.click("Solids")
  plant = css(".sides, .slider, #inflow p, #oxygen p, #layer p, #cloudiness p, #age p")
  before = tab.texts(plant)

  tab.click("Wait for the lab")
  expect tab.texts(plant) == before and tab.count(css(".awaited, .bulletin")) == 0
  expect tab.count(css(`.result.over[d^="M 274 "]`)) == 3
  for _ in 0..2 {
    expect tab.texts(css("#now, .report h2, .report p"))
      == ["Thu Mar 18, 08:00", "Shift over: you met 3 of 4 goals", "Lab failures: 3 (0 allowed)"]
    expect not tab.is_visible("Wait for the lab")
    tab.reload()
  }
}

test "extra samples are among those still in the lab, and she can move on without them" {
  var run = play(:first_storm, [], march(10, 12))
  run.take_sample()
  run.advance_to(march(13, 8))
  tab = open_saved(run)
  expect tab.is_visible("Shift over: 12 results are still in the lab")
  tab.click("Next: The failed blower")
  expect tab.texts(css("#now, #left")) == ["Mon Mar 8, 08:00", "14 days left"]
}

test "looking at the shifts pauses the clock, and only choosing one starts over" {
  tab = open_tab("/")
  tab.click("Run")
  wait(300ms)
  tab.click("Shift: First storm")
  wait(5s)
  tab.click("Keep going")
  expect hour_shown(tab) == march(8, 10)
  start_shift(tab, "Stripped bare")
  expect hour_shown(tab) == march(8, 8) and tab.value("Sludge removal") == "35"
  expect tab.texts(css(".cause strong")) == ["Sam raised sludge removal from 12 to 35% a day"]
}

test "while the sludge is too young, the advice is to remove less, and then to wait" {
  tab = open_tab("/")
  start_shift(tab, "Stripped bare")
  tab.type("Air", "55")
  expect tab.texts(css("#age small")) == ["Below target"]
  expect tab.texts(css(".mentor button")) == ["Lower sludge removal to 5% a day"]
  tab.type("Sludge removal", "0")
  expect tab.has_text(css(".mentor"), "The gauges haven't felt that change yet.")
  tab.click("+1 hour")
  expect tab.texts(css(".mentor button")) == [] and tab.has_text(css(".mentor"), "Keep removal low")
}
