// A bar that shows how much of one resource a machine's copies use, in their services' colors.
import ./cluster { Machine, Replica, Services }
import ./pieces { pieces_of }
import ./resources { Resource, figure }

pub view Meter(machine: Machine, resource: Resource, services: Services, moving: Replica?) {
  live capacity = machine.capacity.thousandths(resource)

  <div class="meter">
    <span class="muted">{resource.label}</span>
    <span class="reading">
      <b>{figure(machine.used(resource, services))}</b>
      " / {resource.quantity(@capacity)}"
    </span>
    <div class="track" aria-hidden="true">
      for at, piece in pieces_of(machine, resource, services, moving) key at {
        percent = F64(piece.thousandths) * 100.0 / F64(@capacity)
        <span
          class.divided={piece.is_wide}
          class.moving={piece.is_moving}
          data-color={piece.color}
          style.width="{percent}%"
        ></span>
      }
    </div>
  </div>
}
