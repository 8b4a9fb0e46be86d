import random
import ./shifts { Shift }
import ./plays { restless }

test "each spell is announced, as turning cloudy just when the hour before was clear" (seed: u16) {
  var run = restless(seed)
  for spell in spells.find(run.cloudiness()).filter(found => found.first > handover).reversed() {
    run.rewind(spell.first)
    titles = latest(run).map(bulletin => bulletin.topic.title)
    was_clear = run.gauges_at(spell.first - 1).cloudiness <= 30.0
    expect titles.has("The discharge turned cloudy") == was_clear
    expect titles.has("The discharge grew cloudier") != was_clear
  }
}

test "the lab has news just when a new result is across its limit from the last" (seed: u16) {
  set_time_limit(120s)
  var dice = random.new(seed), run = Run(Shift.all[dice.below(Shift.all.size)])
  while run.now() < min(run.shift.end(), handover + 160) {
    if dice.below(20) == 0 { run.set(:air, 20 + dice.below(70)) }
    if dice.below(10) == 0 { run.take_sample() }
    before = Assay.all.map(assay => run.reported(assay).last()?.value else panic("none of Sam's"))
    run.advance_to(run.now() + 1)

    var expected = List<Text>()
    for i, assay in Assay.all {
      value = run.reported(assay).last()?.value else panic("none of Sam's")
      if before[i] <= assay.limit < value { expected.push("{assay.label} is over its limit") }
      if value <= assay.limit < before[i] {
        expected.push("{assay.label} is back within its limit")
      }
    }

    heard = to_show(run).filter(told => told.hour == run.now() and told.assay is not none)
    expect heard.map(told => told.title()) == expected
    expect expected.is_empty() or is_breaking(run)
  }
}
