// Explains the method, so that nobody reads more into a badge than it says.
import widgets/dialog
import widgets/shortcuts
import ./hotkeys

pub view Help(on.close) {
  <dialog.Dialog aria-label="How it works" on.close={on.close()}>
    <div class="stack">
      <h2>"How it works"</h2>
      <p>
        <b>"Largest first. "</b>
        "Copies leave in order of memory, and then processors. "
        "Each goes to an upgraded machine if one can take it, and otherwise to a waiting one. "
        "Of those, it goes to the one with the least free memory."
      </p>
      <p>
        <b>"Start, then stop. "</b>
        "A moving copy occupies both machines until its replacement has started. "
        "No move overfills a machine, breaks a rule to stay apart, or leaves its service below its minimum."
      </p>
      <p>
        <b>"Some copies stop with their machine. "</b>
        "If that's ticked for a service, its copies aren't moved. "
        "They stop last, never below its minimum, and start again once the machine is back."
      </p>
      <p>
        <b>"One machine at a time. "</b>
        "Each badge assumes that all the other machines stay as they are."
      </p>
      <p>
        <b>"“No plan found” isn't a proof. "</b>
        "The method never goes back on a choice, so it can miss a plan that exists."
      </p>
      <shortcuts.Sheet commands={hotkeys.commands}/>
      <button on.click={on.close()}>"Close"</button>
    </div>
  </dialog.Dialog>
}
