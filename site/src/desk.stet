// The state of the operator's desk: the run that's under way, and its clock.
import storage
import ./rules/bookmark { Bookmark }
import ./rules/calendar { Hour }
import ./rules/controls { Control }
import ./rules/news
import ./rules/run { Run }
import ./rules/shifts { Shift }

pub table Speed | label: Str | hour_takes: Duration {
  slow          | "Slow"     | 500ms
  brisk         | "Brisk"    | 125ms
  fast          | "Fast"     | 40ms
}

live saved = storage.slot("bookmark", Bookmark {}, on.outside_change: note_rival())

fn resume_saved() -> Run { @saved.value.resume() }

pub var current = resume_saved()
pub var is_playing = false
pub var speed = Speed.brisk

pub live now = @current.now()
pub live gauges = @current.gauges()
pub live readings = @current.trace()
pub live cloudiness = @current.cloudiness()
pub live settings = @current.settings()

live place = bookmark.of(@current)

// Where this tab was when it loaded or last wrote the save.
var kept_place = bookmark.of(@current)

// What another tab has saved since then. While there is one, this tab plays on without saving.
pub var rival: Bookmark? = none

fn note_rival() { @rival = @saved.found }

// Just opening a tab writes nothing, or it could undo the latest hour of one that's running.
task keep_place {
  restart on @place

  // A tab that was frozen hasn't heard of what was saved meanwhile.
  @saved.read_again()
  if @rival is none and @place != @kept_place { save_this_one() }
}

pub fn save_this_one() {
  @saved.set(@place)
  (@kept_place, @rival) = (@place, none)
}

pub fn go_to_saved() {
  @saved.read_again()
  @is_playing = false
  @current = resume_saved()
  (@kept_place, @rival) = (@place, none)
}

task keep_time {
  run while @is_playing

  loop {
    await sleep(@speed.hour_takes)
    advance(1)
  }
}

pub fn toggle_clock() { @is_playing = not @is_playing and not @current.is_over() }

pub fn pause() { @is_playing = false }

pub fn set_speed(chosen: Speed) { @speed = chosen }

// Stops early if there's news, so that nothing goes by unseen.
pub fn advance(hours: Size) {
  for _ in 0..hours {
    @current.advance_to(@current.now() + 1)
    if @current.is_over() or news.is_breaking(@current) {
      @is_playing = false
      break
    }
  }
}

pub fn set(control: Control, value: Int) { @current.set(control, value) }

pub fn take_sample() { @current.take_sample() }

pub fn wait_for_lab() { @current.wait_for_lab() }

pub fn rewind(hour: Hour) {
  @is_playing = false
  @current.rewind(hour)
}

pub fn start(shift: Shift) {
  @is_playing = false
  @current = Run(shift)
}
