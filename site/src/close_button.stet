// Closes the panel of a badge's plan, or of the upgrade.
import icons { Icon }
import ./rehearsal

pub view CloseButton() {
  <button class="ghost icon" aria-label="Close the plan" on.click={rehearsal.close()}>
    <Icon name={icons.x}/>
  </button>
}
