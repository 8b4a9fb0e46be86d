// The shifts that a trainee can take. Each follows a week in which Sam ran the plant.
import json { Json }
import ./calendar { Hour, march }
import ./controls { Change }
import ./upsets { Upset }

pub const handover: Hour = march(8, 8)

pub table Shift | title: Str          | days: Int {
  first_storm   | "First storm"       | 5
  blower        | "The failed blower" | 14
  stripped      | "Stripped bare"     | 21
  month         | "A month alone"     | 28
}

pub Shift is Json

pub fn Shift.end(self) -> Hour { handover + @days * 24 }

pub table handover_note(shift: Shift) -> Str {
  :first_storm => "The plant's yours: keep the microbes alive and the river clear. Friday's rain caught me with the return flow too low, and a bigger storm is coming. Press Run, and use the three sliders as you go."
  :blower      => "A quiet week, except that blower 2 has started to rattle. If it goes, you'll have half the air until the part arrives."
  :stripped    => "I hauled off a lot of sludge last week, and it all looked fine for days. Now the water's turning cloudy. Nothing will mend this fast."
  :month       => "I've been saving on power and on trucks, and nothing has gone wrong yet. It's a wet month, and I'm away for all of it."
}

pub fn Shift.sams_changes(self) -> List<Change> {
  match self {
    :first_storm => [
      Change { hour: march(3, 9), control: :return_flow, value: 175 },
      Change { hour: march(6, 9), control: :return_flow, value: 275 },
    ]
    :blower => []
    :stripped => [Change { hour: march(2, 9), control: :removal, value: 35 }]
    :month => [
      Change { hour: march(3, 9), control: :removal, value: 6 },
      Change { hour: march(6, 15), control: :air, value: 45 },
    ]
  }
}

pub fn Shift.upsets(self) -> List<Upset> {
  match self {
    :first_storm => [storm(march(5, 4), 24, 650), storm(march(10, 2), 32, 1100)]
    :blower => [blower_failure(march(9, 13), 84), storm(march(17, 20), 30, 1000)]
    :stripped => [storm(march(24, 6), 30, 1000)]
    :month => [
      storm(march(13, 16), 26, 900),
      blower_failure(march(20, 3), 96),
      storm(march(23, 10), 36, 1200),
      storm(march(31, 0), 54, 1400),
    ]
  }
}

fn storm(start: Size, hours: Size, peak: Int) -> Upset {
  Upset { kind: :storm(peak), start, hours }
}

fn blower_failure(start: Size, hours: Size) -> Upset {
  Upset { kind: :blower_failure, start, hours }
}
