// One copy of a service, as it's drawn on a machine.
import ./cluster { Replica, Services }

pub view Tile(replica: Replica, services: Services) {
  service = services.get(replica.service) else return

  <div class="tile" data-color={service.color}>
    <b>{replica.label()}</b>
    <small>{service.needs.summary()}</small>
  </div>
}
