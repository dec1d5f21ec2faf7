// The grid of machines.
import ./machine_card { MachineCard }
import ./rehearsal
import ./store
import ./summary { Summary }
import ./tile { Tile }

pub view Fleet() {
  <Summary/>
  <div class="machines">
    for at, machine in rehearsal.machines key machine.name {
      <MachineCard machine={machine} position={at}>
        <ul class="tiles">
          for replica in machine.replicas key replica.label() {
            <li>
              <Tile
                replica={replica}
                services={store.cluster.services}
                role={rehearsal.role_of(replica, at)}
              />
            </li>
          }
        </ul>
      </MachineCard>
    }
  </div>
}
