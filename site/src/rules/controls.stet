// The three things that an operator can set, and the record of when she set them.
import json { Json }
import ./calendar { Hour }

pub table Control | label: Str       | noun: Str         | unit: Str | least: Int | most: Int | step: Int {
  air             | "Air"            | "the air"         | "%"       | 0          | 100       | 5
  return_flow     | "Return flow"    | "the return flow" | " m³/h"   | 50         | 900       | 25
  removal         | "Sludge removal" | "sludge removal"  | "% a day" | 0          | 40        | 1
}

pub Control is Json

pub fn Control.show(self, value: Int) -> Text { "{value}{@unit}" }

// The defaults keep the plant steady in dry weather.
pub data Settings { air: Int = 60, return_flow: Int = 275, removal: Int = 12 }

pub fn Settings.get(self, control: Control) -> Int {
  match control {
    :air => @air
    :return_flow => @return_flow
    :removal => @removal
  }
}

// A control stops at the ends of its range.
pub fn Settings.set(edit self, control: Control, value: Int) {
  claim control.least <= @get(control) <= control.most
  claim if control.least <= value <= control.most { @get(control) == value }
  claim every other: Control { other == control or @get(other) == (old self).get(other) }

  within_range = value.clamp(control.least, control.most)
  match control {
    :air => @air = within_range
    :return_flow => @return_flow = within_range
    :removal => @removal = within_range
  }
}

// A change takes effect from the start of its hour.
pub data Change { hour: Hour, control: Control, value: Int }
pub Change is Json

pub spec fn are_in_order(changes: [Change]) -> Bool {
  every i, change in changes {
    every earlier in 0..i { changes[earlier].hour <= change.hour }
  }
}

// Where a control stands at an hour: where its last change put it, or else at its usual setting.
pub spec fn setting_at(changes: [Change], control: Control, hour: Int) -> Int {
  own = changes.filter(change => change.control == control and change.hour <= hour)
  latest = own.last() else return Settings {}.get(control)
  max(control.least, min(latest.value, control.most))
}

// Taking back one control's change leaves the others as they stood.
pub proof fn others_stand(changes: [Change], control: Control, hour: Int, other: Control) {
  require other != control

  spec kept = changes.filter(change => change.hour != hour or change.control != control)
  claim setting_at(kept, other, hour) == setting_at(changes, other, hour)

  if changes.size > 0 {
    others_stand(changes[..changes.size - 1], control, hour, other)
  }
}

// The changes have to be in the order that they were made.
pub fn settings_at(changes: [Change], hour: Hour) -> Settings {
  claim every control: Control { result.get(control) == setting_at(changes, control, hour) }
  claim every control: Control { control.least <= result.get(control) <= control.most }

  var settings = Settings {}
  for change in changes {
    if change.hour <= hour { settings.set(change.control, change.value) }
  }

  settings
}

test "a setting holds from its own hour until that control's next change" {
  changes = [
    Change { hour: 5, control: :air, value: 30 },
    Change { hour: 7, control: :removal, value: 99 },
    Change { hour: 9, control: :air, value: 80 },
  ]

  expect settings_at(changes, 4) == Settings {}
  expect settings_at(changes, 5) == Settings { air: 30 }
  expect settings_at(changes, 8) == Settings { air: 30, removal: 40 }
  expect settings_at(changes, 9) == Settings { air: 80, removal: 40 }
}
