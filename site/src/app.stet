// A console on which a trainee runs a wastewater plant.
must only panic explicitly

import widgets/dialog
import widgets/shortcuts
import widgets/tooltips
import ./desk
import ./rules/bookmark { Bookmark }
import ./rules/plant { Plant }
import ./rules/run { Run }
import ./rules/shifts { handover }
import ./views/binder { Binder }
import ./views/bulletins { Bulletins }
import ./views/clock { ClockBar }
import ./views/help { Help }
import ./views/mentor { Mentor }
import ./views/scene { Scene }
import ./views/scorecard { Report, Scorecard }
import ./views/shift_picker { ShiftPicker }
import ./views/sliders { Sliders }
import ./views/trends { Trends }
import ./views/unsaved { Unsaved }

// Nothing gets round the lab by running a plant of its own, or by winding a copy of the run
// forward. Resuming a bookmark does that too, so only the one that was saved may be resumed.
claim never uses Plant.run_hour except [Run.new, Run.advance_to, Run.replay, Run.retest]
claim never uses Run.advance_to except [desk.advance, Bookmark.resume]
claim never uses Run.wait_for_lab except [desk.wait_for_lab, Bookmark.resume]
claim never uses Bookmark.resume except [desk.resume_saved]

view Page() {
  var listener = shortcuts.Listener()

  <div
    class.paused={not desk.is_playing and desk.now > handover}
    on.keydown={if @listener.press(event, help.keys) is some(pressed) { help.press(pressed) }}
  >
    <header class="top">
      <h1>"Keeping the Sludge Alive"</h1>
      <ShiftPicker/>
      <Help/>
      <ClockBar/>
      <Unsaved/>
    </header>
    <main>
      <div class="column">
        <div class="panel flush">
          <Bulletins/>
          if desk.current.is_over() { <Report/> }
          <Scene
            hour={desk.now}
            gauges={desk.gauges}
            settings={desk.settings}
            conditions={desk.current.conditions()}
            aerating_kg={desk.current.aerating() / 1000}
          />
          <Sliders/>
        </div>
        if not desk.current.is_over() { <Mentor/> }
      </div>
      <div class="column charts"><Scorecard/><Trends/></div>
      <Binder/>
    </main>
    <dialog.ConfirmDialog/>
    <tooltips.Tooltips/>
  </div>
}
