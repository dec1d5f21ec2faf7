// The grid of machines, and the tray of copies that are on none. Copies are dragged among them all.
import browser
import page
import extra/sortable
import ./cluster { Replica }
import ./edits
import ./machine_card { MachineCard }
import ./move_arrow { MoveArrow }
import ./rehearsal
import ./store
import ./summary { RehearsalNotice, Summary }
import ./tile { Tile }
import ./tray { Tray }

// A mouse or a finger, and where it is in the window.
data Pointer { id: Int = 0, x: F64 = 0.0, y: F64 = 0.0 }

pub view Fleet() {
  var pointer = Pointer {}
  var aimed_at: Size? = none
  var is_let_go = false

  // A card may lose a row when its copy leaves, which would pull the tray away from where it's
  // being aimed at. So the board stays at least as tall as it was at the press.
  var pressed_height = 0.0

  // There's a list for the tray, and then one for each machine. The first list that has the pointer
  // in it gets the gap, so the tray gets it before a machine that has scrolled out of sight behind.
  live lists = [rehearsal.unplaced] + rehearsal.machines.map(machine => machine.replicas)

  // Sortable would drop a copy in the nearest list, however far off, so `let_go` sees to a drag.
  live drag = sortable.board(
    @lists,
    it => it,
    it => it.label(),
    flow: :across,
    on.move: if not @is_let_go { drop(value.id, value.to) },
  )

  // This is false for a copy that was lifted by the keys, or by a tap on its handle.
  live is_carrying = @drag.is_pressed and @drag.planned is not none
  live is_gap_astray = @is_carrying and @drag.planned?.to.list != @aimed_at

  // Each event is heard before sortable hears it. So a release is judged before the gap closes,
  // which can shift the cards.
  fn listen() {
    window.on_pointerdown(it => if not @drag.is_pressed { press(it) }, capture: true)
    window.on_pointermove(it => if is_dragging(it) { follow(it) }, capture: true)
    window.on_pointerup(it => if is_dragging(it) { let_go(it) }, capture: true)
  }

  fn is_dragging(event: browser.PointerEvent) -> Bool {
    @drag.is_pressed and event.pointer_id == @pointer.id
  }

  fn press(event: browser.PointerEvent) {
    follow(event)
    if page.rect("main") is some(board) { @pressed_height = board.height }
  }

  fn follow(event: browser.PointerEvent) {
    @pointer = Pointer { id: event.pointer_id, x: event.client_x, y: event.client_y }

    // This can't wait for the next frame, in which sortable may scroll the page.
    if @is_carrying { tray.pin_if_under(@pointer.x, @pointer.y) }
  }

  // This looks once a frame, since the cards may scroll under a pointer that's still.
  task keep_aiming {
    run while @is_carrying

    loop {
      tray.pin_if_under(@pointer.x, @pointer.y)
      @aimed_at = list_at(@pointer.x, @pointer.y)
      _ = await Window.next_frame()
    }
  }

  task free_the_tray {
    run while not @is_carrying

    tray.unpin()
  }

  fn let_go(event: browser.PointerEvent) {
    @is_let_go = true
    move = @drag.planned else return
    list = list_at(event.client_x, event.client_y) else return
    if list == move.to.list and move.to != move.from {
      drop(move.id, move.to)
    } else if list != move.from.list {
      drop(move.id, sortable.Place { list, index: @lists[list].size })
    }
  }

  task forget_the_release {
    run while not @drag.is_pressed

    @is_let_go = false
  }

  <main
    class.carrying={@is_carrying}
    class.astray={@is_gap_astray}
    style.min-height={if @is_carrying { "{@pressed_height}px" } else { none }}
    on.mount={listen()}
  >
    // This is outside the scroller, so it neither scrolls away nor covers a card.
    if rehearsal.is_under_way { <RehearsalNotice/> }
    <div class="scroller" class.rehearsing={rehearsal.is_under_way}>
      <Summary/>
      <div class="machines">
        for at, machine in rehearsal.machines key machine.name {
          <MachineCard machine={machine} held={@drag.planned?.id}>
            if rehearsal.is_under_way {
              <ul class="tiles">
                for replica in machine.replicas key replica.label() {
                  <li><PlacedTile replica={replica} position={at}/></li>
                }
              </ul>
            } else {
              <sortable.Column
                class="tiles"
                board={@drag}
                index={at + 1}
                data-list={at + 1}
                label="Copies on {machine.name}"
              >
                view row(replica) { <PlacedTile replica={replica} position={at}/> }
              </sortable.Column>
            }
          </MachineCard>
        }
        if rehearsal.move is some(move) { <MoveArrow move={move}/> }
      </div>
    </div>
    <Tray>
      <sortable.Column
        class="tiles"
        board={@drag}
        index={0}
        data-list={0}
        label="Copies that aren't placed"
      >
        view row(replica) {
          <Tile replica={replica} services={store.cluster.services}/>
        }
      </sortable.Column>
    </Tray>
  </main>
}

view PlacedTile(replica: Replica, position: Size) {
  <Tile
    replica={replica}
    services={store.cluster.services}
    role={rehearsal.role_of(replica, position)}
  />
}

// The list of the card or the tray that's seen at this point of the window.
fn list_at(x: F64, y: F64) -> Size? {
  holder = try document.element_from_point(x, y)?.closest(".machine, .tray")
  Size.of(try holder.query_selector("[data-list]")?.get_attribute("data-list")?.to_int())
}

fn drop(replica: Replica, to: sortable.Place) {
  machine = copy store.cluster.machines.get(to.list - 1)?.name
  store.change_or_explain(it => match machine {
    some(name) => edits.place(edit it, replica, name, to.index)
    none => edits.unplace(edit it, replica)
  })
}
