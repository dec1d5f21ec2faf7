// The grid of machines, under a line that sums up their badges.
import ./machine_card { MachineCard }
import ./store
import ./tile { Tile }
import ./wording

pub view Fleet() {
  <Summary/>
  <div class="machines">
    for at, machine in store.cluster.machines key machine.name {
      <MachineCard machine={machine} position={at}>
        <ul class="tiles">
          for replica in machine.replicas key replica.label() {
            <li><Tile replica={replica} services={store.cluster.services}/></li>
          }
        </ul>
      </MachineCard>
    }
  </div>
}

view Summary() {
  <header class="summary">
    <div>
      <h2>{wording.headline(store.attempts)}</h2>
      <p class="muted">
        "Each badge rehearses taking that machine away. Click one to see how it goes."
      </p>
    </div>
    <label>
      <input
        type="checkbox"
        role="switch"
        checked={store.may_pause}
        on.change={store.set_may_pause(checked)}
      />
      "Let spare copies pause"
    </label>
  </header>
}
