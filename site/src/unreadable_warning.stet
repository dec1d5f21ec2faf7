// Says that the saved board couldn't be read, and offers its text.
import ./board_files
import ./store

pub view UnreadableWarning() {
  <div class="alert warning" role="alert">
    <p>
      "Your saved board couldn't be read, so this is "
      if store.is_example { "the example." } else { "an earlier one." }
    </p>
    <button on.click={board_files.download_unreadable()}>"Download the unreadable board"</button>
  </div>
}
