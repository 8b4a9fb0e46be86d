import ./calendar { march, stamp }
import ./controls { Control }
import ./plays { play }

fn told(run: Run) -> List<Text> {
  story = explain(run, spells.find(run.cloudiness()).last() else panic("no spell"))[0]
  [story.headline] + story.steps.map(step => "{stamp(step.hour)} {step.words}") + [story.otherwise]
}

test "a story runs from the action, through the gauges, to the cloudy water" {
  run = play(:stripped, [], march(10, 0))
  average = (run.cloudiness()[march(8, 1)..march(9, 1)].sum() / 24.0).ceil()
  expect told(run) == [
    "Sam raised sludge removal from 12 to 35% a day",
    "Mar 4, 22:00 Sludge age was down to 4.9 days. Young microbes don't clump well enough to sink.",
    "Mar 8, 01:00 The discharge turned cloudy.",
    "Replayed with sludge removal at 12% a day, the spell's first day averages 8 mg/L instead of {average} mg/L, and the water stays clear.",
  ]
}

test "a story cites a lab result only once it has been reported" {
  // The sample of March 9 is the first that's too bulky, and it's due three days later.
  var run =
    play(:month, [(march(8, 8), :return_flow, 900), (march(8, 8), :removal, 12)], march(12, 9))
  expect told(run)[0] == "Sam lowered the air from 60 to 45%"
  expect not told(run).any(line => line.contains("The lab"))
  run.advance_to(march(12, 10))
  expect told(run).has(
    "Mar 9, 10:00 Filaments had spread. The lab later put this hour's bulkiness at 179.0 mL/g."
  )
}

// The explanation of the spell that began at that hour, once its first day is over.
fn explained(take run: Run, first: Hour) -> List<Story> {
  run.advance_to(first + 24)
  spell = spells.find(run.cloudiness()).first_where(found => found.first == first)
  explain(run, spell else panic("no spell began on {stamp(first)}"))
}

fn headlines(stories: [Story]) -> List<Text> { stories.map(story => story.headline) }

fn eased_in_first_storm() -> List<Story> {
  moves = [(march(9, 2), Control.return_flow, 600), (march(10, 8), Control.return_flow, 275)]
  explained(play(:first_storm, moves, 0), march(10, 12))
}

test "she isn't blamed for meeting a storm with a return flow that was enough" {
  expect not headlines(eased_in_first_storm()).any(headline => headline.contains("You left"))
}

test "she's still blamed for meeting a failure with too little air, though she raised it later" {
  stories = explained(play(:blower, [(march(11, 13), :air, 100)], 0), march(10, 1))
  expect stories[0].headline == "You left the air at 60% when a blower failed"
}
