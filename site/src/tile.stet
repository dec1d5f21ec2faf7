// One copy of a service, as it's drawn on a machine.
import ./cluster { Replica, Services }
import ./rehearsal { Role }

pub view Tile(replica: Replica, services: Services, role: Role = :resting) {
  service = services.get(replica.service) else return

  // A tile takes two columns if its words wouldn't fit in one.
  is_long = replica.label().char_count() > 13 or service.needs.summary().char_count() > 18

  <div
    id={if role is :starting | :pausing | :stopping { "moving-copy" } else { none }}
    class="tile"
    class.long={is_long}
    data-color={service.color}
    data-role={role}
  >
    <b>{replica.label()}</b>
    <small>{service.needs.summary()}</small>
    if role != :resting { <mark>{role.name}</mark> }
  </div>
}
