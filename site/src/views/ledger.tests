import test_tabs { BrowserTab, css, open_tab }
import ../helpers { skip_to }
import ../rules/controls { Change, settings_at }
import ../rules/plant
import ../rules/shifts { Shift, handover }
import ../rules/upsets { conditions_at }

fn kilograms(tab: BrowserTab, selector: Str) -> List<Int> {
  tab.texts(css(selector))
    .map(text => text.replace(",", "").replace(" kg", "").to_int() else panic("not a weight"))
}

test "the ledger has each weight under its heading, and balances after a rough storm"
    with test_tabs {
  var twin = plant.steady
  changes = Shift.first_storm.sams_changes() + [Change { hour: handover, control: :air, value: 20 }]
  for hour in 0..224 {
    twin.run_hour(settings_at(changes, hour), conditions_at(Shift.first_storm.upsets(), hour))
  }

  solids = twin.solids

  tab = open_tab("/")
  tab.click("Solids")
  tab.type("Air", "20")
  skip_to(tab, 224)
  expect tab.texts(css(".sides dt")) == [
    "Here on Mar 1", "Arrived", "Grown", "Total", "Decayed", "Removed", "Discharged",
    "Still present", "Total",
  ]

  total = solids.opening + solids.arrived + solids.grown
  expected = [
    solids.opening,
    solids.arrived,
    solids.grown,
    total,
    solids.decayed,
    solids.removed,
    solids.discharged,
    solids.present(),
    total,
  ]
  shown = kilograms(tab, ".sides dd")
  for i, grams in expected { expect (shown[i] * 1000 - grams).abs() < 1000 }

  expect shown[..3].sum() == shown[3] == shown[4..8].sum() == shown[8]
  hauled = (solids.present() * 12 / 100 / 1000).with_commas()
  expect tab.is_visible("Hauls off {hauled} kg a day. Acts slowly.")
}
