// The button that names the shift, and the dialog for starting another.
import icons { Icon }
import widgets/dialog
import ../desk
import ../rules/shifts { Shift }

table lesson(shift: Shift) -> Str {
  :first_storm => "Keep the settling layer under the weir while the flow more than triples."
  :blower      => "Hours without air breed trouble that lasts for weeks."
  :stripped    => "Nurse back a sludge that someone else hauled away."
  :month       => "Two bad habits, three storms, and a blower that fails at the worst time."
}

pub view ShiftPicker() {
  var is_open = false

  fn open() {
    desk.pause()
    @is_open = true
  }

  fn choose(shift: Shift) {
    desk.start(shift)
    @is_open = false
  }

  <button class="ghost" on.click={open()}>
    "Shift: {desk.current.shift.title}"<Icon name={icons.chevron_down}/>
  </button>
  if @is_open {
    <dialog.Dialog aria-label="Start a shift" on.close={@is_open = false}>
      <h2>"Start a shift"</h2>
      <p class="muted">"This takes the place of the one that you're on."</p>
      <div class="shifts">
        for shift in Shift.all {
          <button class="plain shift" on.click={choose(shift)}>
            <strong>{shift.title}</strong>
            <small>"{shift.days} days"</small>
            <span>{lesson(shift)}</span>
          </button>
        }
      </div>
      <footer><button autofocus on.click={@is_open = false}>"Keep going"</button></footer>
    </dialog.Dialog>
  }
}
