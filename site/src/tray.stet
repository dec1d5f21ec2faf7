// Holds the copies that are on no machine, and so aren't running.
import page { Rect }
import widgets/toasts
import ./edits
import ./rehearsal
import ./store
import ./wording

// A drag scrolls the page near the window's edges, which is where the tray is. So while a copy is
// held over the tray, it's pinned to the place in the window where the copy reached it.
var pin: Rect? = none
pub live pinned_bottom = @pin.map(box => box.y + box.height)

// Pins the tray if it's under this point of the window, and otherwise frees it.
pub fn pin_if_under(x: F64, y: F64) {
  box = page.rect(".tray") else return
  if not (box.x <= x <= box.x + box.width and box.y <= y <= box.y + box.height) {
    unpin()
  } else if @pin is none {
    @pin = box
  }
}

pub fn unpin() { @pin = none }

pub view Tray(children: view()) {
  <div
    class="berth"
    class.pinned={@pin is not none}
    style.--top="{@pin?.y else 0.0}px"
    style.--width="{@pin?.width else 0.0}px"
    style.--height="{@pin?.height else 0.0}px"
  >
    <section
      class="tray"
      class.filled={not rehearsal.unplaced.is_empty()}
      aria-label="Not placed"
      inert={rehearsal.is_under_way}
    >
      <div>
        <h3>"Not placed"</h3>
        <small>
          if rehearsal.unplaced.is_empty() {
            "Drop a copy to stop it"
          } else {
            "{wording.copies(rehearsal.unplaced.size)} not running"
          }
        </small>
      </div>
      children()
      if not rehearsal.unplaced.is_empty() {
        <button on.click={place_the_rest()}>"Place for me"</button>
      }
    </section>
  </div>
}

fn place_the_rest() {
  store.change_or_explain(it => edits.place_the_rest(edit it))
  if not rehearsal.unplaced.is_empty() {
    toasts.show("No place was found for {wording.copies(rehearsal.unplaced.size)}.", kind: :warning)
  }
}
