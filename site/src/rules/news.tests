import ./plays { restless }

test "each spell is announced, as turning cloudy just when the hour before was clear" (seed: u16) {
  var run = restless(seed)
  for spell in spells.find(run.cloudiness()).filter(found => found.first > handover).reversed() {
    run.rewind(spell.first)
    titles = latest(run).map(bulletin => bulletin.topic.title)
    was_clear = run.gauges_at(spell.first - 1).cloudiness <= 30.0
    expect titles.has("The discharge turned cloudy") == was_clear
    expect titles.has("The discharge grew cloudier") != was_clear
  }
}
