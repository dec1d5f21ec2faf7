// The things that can be done to a machine.
import icons { Icon }
import widgets/floating
import widgets/menus { Menu, MenuItem }
import ./cluster { Machine }
import ./forms
import ./machine_edits
import ./store

pub view MachineMenu(machine: Machine) {
  <Menu
    class="ghost icon small"
    aria-label="Options for {machine.name}"
    placement={floating.Placement { align: :end }}
  >
    view label() { <Icon name={icons.ellipsis}/> }
    <MenuItem on.click={forms.open(:machine(machine))}>"Edit…"</MenuItem>
    <MenuItem on.click={add_twin(machine.name)}>"Add another of this size"</MenuItem>
    <MenuItem on.click={store.set_closed(machine.name, not machine.is_closed)}>
      if machine.is_closed { "Reopen" } else { "Close to new copies" }
    </MenuItem>
    <MenuItem on.click={set_upgraded(machine.name, not machine.is_upgraded)}>
      if machine.is_upgraded { "Mark as waiting" } else { "Mark as upgraded" }
    </MenuItem>
    <MenuItem class="danger" on.click={remove(machine.name)}>"Remove"</MenuItem>
  </Menu>
}

fn add_twin(name: Str) {
  store.change_or_explain(it => machine_edits.add_twin(edit it, name))
}

fn set_upgraded(name: Str, is_upgraded: Bool) {
  store.change_or_explain(it => machine_edits.set_upgraded(edit it, name, is_upgraded))
}

fn remove(name: Str) {
  store.change_or_explain(it => machine_edits.remove_machine(edit it, name))
}
