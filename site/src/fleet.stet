// The grid of machines, and the tray of copies that are on none. Copies are dragged among them all.
import extra/sortable
import ./cluster { Replica }
import ./edits
import ./machine_card { MachineCard }
import ./move_arrow { MoveArrow }
import ./rehearsal
import ./store
import ./summary { Summary }
import ./tile { Tile }
import ./tray { Tray }

pub view Fleet() {
  // There's a list for the tray, and then one for each machine. The tray's comes first so that it
  // gets a drop, and not a machine that has scrolled out of sight behind it.
  live lists = [rehearsal.unplaced] + rehearsal.machines.map(machine => machine.replicas)
  live drag = sortable.board(
    @lists,
    it => it,
    it => it.label(),
    flow: :across,
    on.move: if not @is_off_board { drop(value) },
  )

  // A drop goes to the nearest list, which off the board may be one that can't be seen.
  var is_off_board = false

  fn follow(pointer: PointerEvent) {
    is_inside = 0.0 <= pointer.x <= pointer.width and 0.0 <= pointer.y <= pointer.height
    @is_off_board = @drag.is_pressed and not is_inside
  }

  task forget_the_pointer {
    run while not @drag.is_pressed

    @is_off_board = false
  }

  <main on.pointermove={follow(event)} on.pointerleave={follow(event)}>
    <div class="scroller">
      <Summary/>
      <div class="machines">
        for at, machine in rehearsal.machines key machine.name {
          <MachineCard machine={machine} held={@drag.planned?.id}>
            if rehearsal.is_under_way {
              <ul class="tiles">
                for replica in machine.replicas key replica.label() {
                  <li><PlacedTile replica={replica} position={at}/></li>
                }
              </ul>
            } else {
              <sortable.Column
                class="tiles"
                board={@drag}
                index={at + 1}
                label="Copies on {machine.name}"
              >
                view row(replica) { <PlacedTile replica={replica} position={at}/> }
              </sortable.Column>
            }
          </MachineCard>
        }
        if rehearsal.move is some(move) { <MoveArrow move={move}/> }
      </div>
    </div>
    <Tray>
      <sortable.Column class="tiles" board={@drag} index={0} label="Copies that aren't placed">
        view row(replica) {
          <Tile replica={replica} services={store.cluster.services}/>
        }
      </sortable.Column>
    </Tray>
  </main>
}

view PlacedTile(replica: Replica, position: Size) {
  <Tile
    replica={replica}
    services={store.cluster.services}
    role={rehearsal.role_of(replica, position)}
  />
}

fn drop(move: sortable.Move<Replica>) {
  machine = copy store.cluster.machines.get(move.to.list - 1)?.name
  store.change_or_explain(it => match machine {
    some(name) => edits.place(edit it, move.id, name, move.to.index)
    none => edits.unplace(edit it, move.id)
  })
}
