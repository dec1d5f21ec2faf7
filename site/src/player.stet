// The controls that play an attempt's moves on the board.
import icons { Icon }
import ./rehearsal

pub view Player() {
  <div class="player" role="group" aria-label="Rehearsal">
    <button
      class="primary"
      on.click={
        if rehearsal.play.running { rehearsal.show(rehearsal.scene) } else { rehearsal.play() }
      }
    >
      if rehearsal.play.running {
        <Icon name={icons.square}/>
        "Hold"
      } else {
        <Icon name={icons.play}/>
        "Rehearse"
      }
    </button>
    <button
      class="ghost icon"
      aria-label="Step back"
      on.click={rehearsal.show(rehearsal.scene - 1)}
    >
      <Icon name={icons.chevron_left}/>
    </button>
    <input
      type="range"
      aria-label="Progress"
      min="0"
      max={rehearsal.last_scene}
      value={rehearsal.scene}
      on.input={rehearsal.show(value)}
    />
    <button
      class="ghost icon"
      aria-label="Step forward"
      on.click={rehearsal.show(rehearsal.scene + 1)}
    >
      <Icon name={icons.chevron_right}/>
    </button>
  </div>
}
