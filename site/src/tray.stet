// Holds the copies that are on no machine, and so aren't running.
import widgets/toasts
import ./placing
import ./rehearsal
import ./store
import ./wording

pub view Tray(children: view()) {
  <section
    class="tray"
    class.filled={not rehearsal.unplaced.is_empty()}
    aria-label="Not placed"
    inert={rehearsal.is_under_way}
  >
    <div class="tray-heading">
      <h3>"Not placed"</h3>
      <small>
        if rehearsal.unplaced.is_empty() {
          "Drop a copy to stop it"
        } else {
          "{wording.copies(rehearsal.unplaced.size)} not running"
        }
      </small>
    </div>
    children()
    if not rehearsal.unplaced.is_empty() {
      <button on.click={place_the_rest()}>"Place for me"</button>
    }
  </section>
}

fn place_the_rest() {
  store.change_or_explain(it => placing.place_the_rest(edit it))
  if not rehearsal.unplaced.is_empty() {
    toasts.show("No place was found for {wording.copies(rehearsal.unplaced.size)}.", kind: :warning)
  }
}
