// A bar that shows how much of one resource a machine's copies use, with a piece for each copy.
import ./cluster { Machine, Replica, Services }
import ./resources { Resource, figure }

pub view Meter(machine: Machine, resource: Resource, services: Services, moving: Replica?) {
  live capacity = machine.capacity.thousandths(resource)

  <div class="meter">
    <span class="muted">{resource.label}</span>
    <span class="reading">
      <b>{figure(machine.used(resource, services))}</b>
      " / {resource.quantity(@capacity)}"
    </span>
    <div class="track" aria-hidden="true">
      for replica in machine.replicas key replica.label() {
        percent = F64(replica.needs(resource, services)) * 100.0 / F64(@capacity)
        <span
          class.moving={moving == replica}
          data-color={services[replica.service].color}
          style.width="{percent}%"
        ></span>
      }
    </div>
  </div>
}
