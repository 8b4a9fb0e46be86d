// Says that this tab's shift isn't being saved, and lets her choose which one to keep.
import ../desk
import ../rules/calendar { stamp }

pub view Unsaved() {
  if desk.rival is some(rival) {
    <div class="alert warning unsaved">
      <p>
        <strong role="alert">"This shift isn't being saved."</strong>
        " Another tab has saved its own: "
        <span>"{rival.shift.title} at {stamp(rival.hour())}"</span> "."
      </p>
      <button class="small" on.click={desk.go_to_saved()}>"Go to the saved shift"</button>
      <button class="small" on.click={desk.save_this_one()}>"Save this one instead"</button>
    </div>
  }
}
