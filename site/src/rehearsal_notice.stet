// The bar that keeps a rehearsal from passing for the real board.
import ./rehearsal

pub view RehearsalNotice() {
  <div class="notice">
    <p role="status">"This is a rehearsal. Your board hasn't changed."</p>
    <button on.click={rehearsal.back_to_the_board()}>"Back to the board"</button>
  </div>
}
