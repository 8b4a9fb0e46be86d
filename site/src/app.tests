import test_tabs { BrowserTab, css, open_tab, wait }
import ./helpers { start_shift }
import ./rules/run { Run }

with test_tabs

fn run_until_it_stops(tab: BrowserTab) -> List<Text> {
  tab.click("Run")
  wait(1m)
  tab.texts(css("#now, .breaking strong"))
}

test "README.md's first shift plays as it's shown there" {
  set_time_limit(120s)
  tab = open_tab("/")
  tab.type("Air", "100")
  expect run_until_it_stops(tab) == ["Mon Mar 8, 17:00", "The discharge turned cloudy"]
  expect tab.texts(css("article li, #otherwise")) == [
    "Mar 8, 08:00 You raised the air from 60 to 100%.",
    "Mar 8, 09:00 The rush of air began to tear the flocs apart.",
    "Mar 8, 17:00 The discharge turned cloudy.",
    "Replayed with the air at 60%, the spell's first day averages 8 mg/L instead of 32 mg/L, and the water stays clear. That's the dashed line on the charts.",
  ]

  tab.click("Go back to that hour")
  tab.click("Go back")
  expect tab.texts(css("#now")) == ["Mon Mar 8, 08:00"] and tab.value("Air") == "60"
  expect run_until_it_stops(tab) == ["Tue Mar 9, 02:00", "A storm is forecast"]
  tab.click("Raise the return flow to 600 m³/h")
  expect run_until_it_stops(tab) == ["Wed Mar 10, 02:00", "The storm is here"]
  expect run_until_it_stops(tab) == ["Thu Mar 11, 10:00", "The storm has passed"]
  tab.click("Lower the return flow to 275 m³/h")
  expect run_until_it_stops(tab) == ["Sat Mar 13, 08:00"]
  tab.click("Wait for the lab")
  expect tab.is_visible("Shift over: you met 4 of 4 goals")
}

test "the clock moves only when it's told to, at the chosen speed" {
  tab = open_tab("/")
  wait(5s)
  expect tab.texts(css("#now, #left")) == ["Mon Mar 8, 08:00", "5 days left"]
  tab.click("+1 hour")
  tab.type("Speed", "Slow")
  tab.click("Run")
  wait(2200ms)
  tab.click("Pause")
  wait(5s)
  expect tab.texts(css("#now")) == ["Mon Mar 8, 13:00"]
}

test "the picture follows the controls" {
  tab = open_tab("/")
  expect tab.count(css(".bubble")) == 36 and tab.count(css(".fish")) == 3
  expect tab.count(css(".pipe.removal .stream")) == 1
  expect tab.count(css(".floc")) == Run(:first_storm).aerating() / 200_000
  tab.type("Air", "0")
  tab.type("Return flow", "900")
  tab.type("Sludge removal", "0")
  expect tab.texts(css(".slider strong")) == ["0%", "900 m³/h", "0% a day"]

  tab.click("+1 day")
  expect tab.count(css(".bubble, .fish, .pipe.removal .stream")) == 0
  expect tab.attribute(css(".pipe.return .stream"), "stroke-width") == "10"
}

test "the clock stops for news, whether it's running or skipping a day" {
  tab = open_tab("/")
  expect tab.texts(css(".breaking strong")) == ["A note from Sam"]
  tab.click("+1 day")
  expect tab.texts(css("#now, .breaking strong")) == ["Tue Mar 9, 02:00", "A storm is forecast"]
  expect tab.is_visible("It's due on Mar 10, 02:00, with about 3.6 times the usual flow.")

  for (time, title) in [
    ("Wed Mar 10, 02:00", "The storm is here"),
    ("Wed Mar 10, 11:00", "The discharge turned cloudy"),
  ] {
    tab.click("Run")
    wait(1m)
    expect tab.texts(css("#now, .breaking strong")) == [time, title]
  }

  // The picture has 32 units to the meter.
  layer = tab.texts(css("#layer strong"))[0].replace(" m", "").to_float() else panic("no reading")
  height = tab.attribute(css(".scene .layer"), "height")?.to_float() else panic("no layer")
  expect layer > 3.0 and (height / 32.0).is_near(layer, 0.12) and tab.count(css(".rain")) == 1
  expect tab.attribute(css(".scene .layer"), "y") == "{280.0 - height}"
}

test "a reload resumes the shift where it was, paused" {
  tab = open_tab("/")
  start_shift(tab, "Stripped bare")
  tab.type("Sludge removal", "3")
  tab.click("+1 day")
  tab.type("Air", "45")
  before = tab.screen()
  tab.click("Run")
  tab.reload()
  wait(5s)
  expect tab.screen() == before and tab.value("Air") == "45"
}

test "a save that can't be read gives the first shift" {
  tab = open_tab("/")
  tab.click("+1 hour")
  tab.store(:local, "bookmark", `{"shift": "picnic"}`)
  tab.reload()
  expect tab.is_visible("Shift: First storm") and tab.is_visible("Mon Mar 8, 08:00")
}

test "two tabs that run at once don't disturb each other" {
  first = open_tab("/")
  second = open_tab("/")
  start_shift(second, "The failed blower")
  first.click("Run")
  second.click("Run")
  wait(300ms)
  first.click("Pause")
  wait(250ms)
  second.click("Pause")
  expect first.is_visible("Shift: First storm") and first.is_visible("Mon Mar 8, 10:00")
  first.reload()
  expect first.is_visible("Shift: The failed blower") and first.is_visible("Mon Mar 8, 12:00")
}

test "keys move the clock, even from a slider, but not while the primer is open" {
  tab = open_tab("/")
  tab.press("h")
  tab.press_in("Air", "h")
  expect tab.is_visible("Mon Mar 8, 10:00")
  tab.press("r")
  expect tab.is_visible("Pause")
  tab.click("How it works")
  tab.press("d")
  wait(2s)
  tab.click("Back to the plant")
  expect tab.is_visible("Mon Mar 8, 10:00")
  tab.press("d")
  expect tab.is_visible("Tue Mar 9, 02:00")
}

test "each tab of the console fits a phone" {
  set_time_limit(120s)
  tab = open_tab("/")
  tab.resize(360, 740)
  for section in ["Why it was cloudy", "Why the lab failed", "Lab", "Solids"] {
    tab.click(section)
    expect not tab.overflows_horizontally(css("html"))
  }

  expect not tab.overflows_horizontally(css("[role=tablist]"))
}

test "the primer tells her of the lab's part" {
  tab = open_tab("/")
  tab.click("How it works")
  for words in ["takes 2 to 5 days", "“Why the lab failed”", "wait for the lab"] {
    expect tab.has_text(css("dialog[open]"), words)
  }
}

test "random clicking never breaks the page" {
  set_time_limit(120s)
  open_tab("/").run_random_steps(60)
}

test "a save with settings that no slider could give is resumed, and its spells are explained" {
  tab = open_tab("/")
  changes = [
    `{"hour": 221, "control": "air", "value": 91}`,
    `{"hour": 176, "control": "air", "value": 49}`,
    `{"hour": 185, "control": "air", "value": 2}`,
    `{"hour": 208, "control": "removal", "value": 7}`,
    `{"hour": 260, "control": "return_flow", "value": -9999}`,
  ]
  tab.store(:local, "bookmark", `{"now": 260, "changes": [` + changes.join(",") + "]}")
  tab.reload()
  expect tab.texts(css(".slider strong")) == ["91%", "50 m³/h", "7% a day"]
  expect tab.texts(css(".cause strong")) == ["You lowered the air from 49 to 2%", "A storm arrived"]
}
