// The grid of machines, and the tray of copies that are on none.
import ./cluster { Replica }
import ./dragging { CopyList, DragArea, TrayBerth, copy_drag }
import ./machine_card { MachineCard }
import ./move_arrow { MoveArrow }
import ./no_machines { NoMachines }
import ./rehearsal
import ./rehearsal_notice { RehearsalNotice }
import ./store
import ./summary { Summary }
import ./tile { Tile }
import ./tray { Tray }
import ./unreadable_warning { UnreadableWarning }

pub view Fleet() {
  live drag = copy_drag()

  <DragArea class="fleet" drag={@drag}>
    // This is outside the scroller, so it neither scrolls away nor covers a card.
    if rehearsal.is_under_way { <RehearsalNotice/> }
    <div class="scroller" class.rehearsing={rehearsal.is_under_way}>
      if store.is_unreadable { <UnreadableWarning/> }
      if store.cluster.machines.is_empty() { <NoMachines/> } else { <Summary/> }
      <div class="machines">
        for at, machine in rehearsal.machines key machine.name {
          <MachineCard machine={machine} held={@drag.held}>
            if rehearsal.is_under_way {
              <ul class="tiles">
                for replica in machine.replicas key replica.label() {
                  <li><PlacedTile replica={replica} position={at}/></li>
                }
              </ul>
            } else {
              <CopyList
                class="tiles"
                drag={@drag}
                holder={:machine(at)}
                label="Copies on {machine.name}"
              >
                view row(replica) { <PlacedTile replica={replica} position={at}/> }
              </CopyList>
            }
          </MachineCard>
        }
        if rehearsal.move is some(move) { <MoveArrow move={move}/> }
      </div>
    </div>
    <TrayBerth>
      <Tray>
        <CopyList class="tiles" drag={@drag} holder={:tray} label="Copies that aren't placed">
          view row(replica) {
            <Tile replica={replica} services={store.cluster.services}/>
          }
        </CopyList>
      </Tray>
    </TrayBerth>
  </DragArea>
}

view PlacedTile(replica: Replica, position: Size) {
  <Tile
    replica={replica}
    services={store.cluster.services}
    role={rehearsal.role_of(replica, position)}
  />
}
