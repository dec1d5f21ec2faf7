// The services and their rules. It's also the key to the board's colors.
import icons { Icon }
import widgets/floating
import widgets/menus { Menu, MenuItem }
import ./cluster { Service }
import ./form_edits { ServiceFields }
import ./forms
import ./service_edits
import ./store
import ./wording

pub view ServicePanel() {
  <aside class="panel services" aria-label="Services" tabindex="-1">
    <header>
      <h2>"Services"</h2>
      <button on.click={forms.open(:service(none))}><Icon name={icons.plus}/>"Add service"</button>
    </header>
    <div class="panel-body">
      if store.cluster.services.is_empty() {
        <p class="muted">
          "Add a service to say what each of its copies needs, and how many must keep running."
        </p>
      }
      <ul>
        for name, service in store.cluster.services { <ServiceRow name={name} service={service}/> }
      </ul>
    </div>
  </aside>
}

view ServiceRow(name: Str, service: Service) {
  live running = store.cluster.running(name)

  <li data-color={service.color}>
    <div>
      <p><b>{name}</b> <small>{service.needs.summary()}</small></p>
      <p class="count" class.danger={@running < service.minimum}>
        "{@running} of {service.copies} running, "
        if @running < service.minimum { "below its " }
        "minimum {service.minimum}"
      </p>
      if wording.apart_rules(name, store.cluster) is some(rules) {
        <small class="rules">{rules}</small>
      }
      if service.stops_with_machine { <p><small>"Stops with its machine"</small></p> }
    </div>
    <Menu
      class="ghost icon small"
      aria-label="Options for the {name} service"
      placement={floating.Placement { align: :end }}
    >
      view label() { <Icon name={icons.ellipsis}/> }
      <MenuItem on.click={forms.open(:service(ServiceFields.of(store.cluster, name)))}>
        "Edit…"
      </MenuItem>
      <MenuItem class="danger" on.click={remove(name)}>"Remove"</MenuItem>
    </Menu>
  </li>
}

fn remove(name: Str) {
  store.change_or_explain(it => service_edits.remove_service(edit it, name))
}
