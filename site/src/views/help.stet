// A short primer on the plant, and the keyboard's shortcuts.
import icons { Icon }
import widgets/dialog
import widgets/shortcuts
import ../desk
import ../rules/lab { Assay }
import ../rules/settling
import ../rules/targets

pub type Key = run | hour | day

pub const keys = [
  shortcuts.Command { id: Key.run, label: "Run or pause", keys: "r" },
  shortcuts.Command { id: Key.hour, label: "Go on an hour", keys: "h" },
  shortcuts.Command { id: Key.day, label: "Go on a day", keys: "d" },
]

pub fn press(pressed: Key) {
  match pressed {
    :run => desk.toggle_clock()
    :hour => desk.advance(1)
    :day => desk.advance(24)
  }
}

pub view Help() {
  var is_open = false

  fn open() {
    desk.pause()
    @is_open = true
  }

  <button class="ghost" on.click={open()}><Icon name={icons.book_open}/>"How it works"</button>
  if @is_open {
    <dialog.Dialog aria-label="How it works" on.close={@is_open = false}>
      // The focus starts here, or a phone would open the primer scrolled to its button.
      <h2 tabindex="-1" autofocus>"How the plant works"</h2>
      <p>
        "Microbes eat the town's waste in the aerated tank, and clump into flocs. Those sink in the settling tank as sludge, and clear water runs over its edge, the weir, to the river. Above {targets.cloudy_above} mg/L of solids, that water is cloudy."
      </p>
      <p class="air">
        <strong>"Air"</strong>
        " keeps them breathing. Too little breeds filaments, which stop the flocs from sinking long after the air is back. Too much tears the flocs."
      </p>
      <p class="return_flow">
        <strong>"Return flow"</strong>
        " pumps settled sludge back to work. Too little, and a storm lifts the settling layer past {settling.spill_height} m, where it starts to spill."
      </p>
      <p class="removal">
        <strong>"Sludge removal"</strong>
        " sets the microbes' average age, which should be {targets.youngest} to {targets.oldest} days. The age answers days late, and takes weeks to win back, so never remove more while it's below target."
      </p>
      <p>
        <strong>"The lab"</strong>
        " tests a sample from 10:00 each day, and takes {Assay.ammonia.days} to {Assay.waste.days} days to report. You're told when a test goes over its limit and when it's back, and “Why the lab failed” traces the cause. Each daily result over its limit counts against your shift, but extra samples never do. Some are still due when the shift ends, so wait for the lab to get your verdict."
      </p>
      <p>"The clock stops by itself whenever there's news."</p>
      <p>
        "To read an earlier hour or change, point at it on the charts, or Tab to them and use the arrow keys."
      </p>
      <shortcuts.Sheet class="wide-only" commands={keys}/>
      <footer>
        <button class="primary" on.click={@is_open = false}>"Back to the plant"</button>
      </footer>
    </dialog.Dialog>
  }
}
