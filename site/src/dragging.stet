// All that makes a copy draggable among the machines and the tray, with dragging.css.
//
// Sortable lifts a copy, opens a gap for it, and scrolls near the window's edges. This file adds
// two things. A dragged copy lands on what's seen under the pointer, where sortable would take the
// nearest list. And the tray is pinned under a held copy, where the scrolling would carry it off.
import browser
import page { Rect }
import extra/sortable
import ./cluster { Replica }
import ./placing
import ./rehearsal
import ./store

// Where a copy can be. A machine is known by its position.
pub type Holder = tray | machine(Size)

// A mouse or a finger, and where it is in the window.
data Pointer { id: Int = 0, x: F64 = 0.0, y: F64 = 0.0 }

pub helper copy_drag() {
  var pointer = Pointer {}
  var aimed_at: Size? = none
  var is_let_go = false

  // A card may lose a row when its copy leaves, which would pull the tray away from where it's
  // being aimed at. So the board stays at least as tall as it was at the press.
  pub var pressed_height = 0.0

  // Sortable numbers its lists in this order. The first list that has the pointer in it gets the
  // gap, so the tray gets it before a machine that has scrolled out of sight behind.
  live holders = [Holder.tray] + List.filled_by(rehearsal.machines.size, at => Holder.machine(at))
  live lists = @holders.map(copies_in)

  // Sortable's own drop is used for the keys and for taps. `let_go` sees to a drag.
  pub live board = sortable.board(
    @lists,
    it => it,
    it => it.label(),
    flow: :across,
    on.move: if not @is_let_go { drop(value.id, value.to) },
  )

  pub live held = @board.planned?.id

  // This is false for a copy that was lifted by the keys, or by a tap on its handle.
  pub live is_carrying = @board.is_pressed and @board.planned is not none
  pub live is_gap_astray = @is_carrying and @board.planned?.to.list != @aimed_at

  pub fn list_of(holder: Holder) -> Size? { @holders.find(holder) }

  // Each event is heard before sortable hears it. So a release is judged before the gap closes,
  // which can shift the cards.
  pub fn listen() {
    window.on_pointerdown(it => if not @board.is_pressed { press(it) }, capture: true)
    window.on_pointermove(it => if is_dragging(it) { follow(it) }, capture: true)
    window.on_pointerup(it => if is_dragging(it) { let_go(it) }, capture: true)
  }

  fn is_dragging(event: browser.PointerEvent) -> Bool {
    @board.is_pressed and event.pointer_id == @pointer.id
  }

  fn press(event: browser.PointerEvent) {
    follow(event)
    if page.rect("main") is some(area) { @pressed_height = area.height }
  }

  fn follow(event: browser.PointerEvent) {
    @pointer = Pointer { id: event.pointer_id, x: event.client_x, y: event.client_y }

    // This can't wait for the next frame, in which sortable may scroll the page.
    if @is_carrying { pin_tray_if_under(@pointer) }
  }

  // This looks once a frame, since the cards may scroll under a pointer that's still.
  task keep_aiming {
    run while @is_carrying

    loop {
      pin_tray_if_under(@pointer)
      @aimed_at = list_at(@pointer.x, @pointer.y)
      _ = await Window.next_frame()
    }
  }

  task free_the_tray {
    run while not @is_carrying

    @pin = none
  }

  fn let_go(event: browser.PointerEvent) {
    @is_let_go = true
    move = @board.planned else return
    list = list_at(event.client_x, event.client_y) else return
    if list == move.to.list and move.to != move.from {
      drop(move.id, move.to)
    } else if list != move.from.list {
      drop(move.id, sortable.Place { list, index: @lists[list].size })
    }
  }

  task forget_the_release {
    run while not @board.is_pressed

    @is_let_go = false
  }

  fn drop(replica: Replica, to: sortable.Place) {
    match @holders[to.list] {
      :tray => store.change_or_explain(it => placing.unplace(edit it, replica))
      :machine(at) => {
        name = copy store.cluster.machines[at].name
        store.change_or_explain(it => placing.place(edit it, replica, name, to.index))
      }
    }
  }
}

fn copies_in(holder: Holder) -> List<Replica> {
  match holder {
    :tray => rehearsal.unplaced
    :machine(at) => rehearsal.machines[at].replicas
  }
}

// The list of the card or the tray that's seen at this point of the window.
fn list_at(x: F64, y: F64) -> Size? {
  seen = try document.element_from_point(x, y)?.closest(".machine, .tray")
  Size.of(try seen.query_selector("[data-list]")?.get_attribute("data-list")?.to_int())
}

// The part of the page that has the machines and the tray.
pub view DragArea(drag: copy_drag, children: view(), ...main) {
  <main
    ...
    class.carrying={drag.is_carrying}
    class.astray={drag.is_gap_astray}
    style.min-height={if drag.is_carrying { "{drag.pressed_height}px" } else { none }}
    on.mount={drag.listen()}
  >
    children()
  </main>
}

pub view CopyList(drag: copy_drag, holder: Holder, label: Str, row: view(Replica), ...ul) {
  list = drag.list_of(holder) else return

  <sortable.Column ... board={drag.board} index={list} data-list={list} label={label} row={row}/>
}

// While a copy is held over the tray, this is the place in the window where the copy reached it.
var pin: Rect? = none

fn pin_tray_if_under(pointer: Pointer) {
  box = page.rect(".tray") else return
  if not (box.x <= pointer.x <= box.x + box.width and box.y <= pointer.y <= box.y + box.height) {
    @pin = none
  } else if @pin is none {
    @pin = box
  }
}

// Goes around the tray, and keeps its room in the page while it's pinned.
pub view TrayBerth(children: view()) {
  <div
    class="berth"
    class.pinned={@pin is not none}
    style.--top="{@pin?.y else 0.0}px"
    style.--width="{@pin?.width else 0.0}px"
    style.--height="{@pin?.height else 0.0}px"
  >
    children()
  </div>
}

// Goes around whatever may follow the tray down the page. Below a pinned tray, the page ends with
// what's in sight, so a drag scrolls to the last machine and no further.
pub view BelowTray(children: view()) {
  <div
    class="below-tray"
    class.cut-off={@pin is not none}
    style.--top="{@pin.map(box => box.y + box.height) else 0.0}px"
  >
    children()
  </div>
}
