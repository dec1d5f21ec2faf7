// Which form is open. It's drawn apart from the board, so it outlasts a change from another tab.
import ./cluster { Machine }
import ./form_edits { ServiceFields }
import ./machine_form { MachineForm }
import ./service_form { ServiceForm }

pub type Form = machine(Machine?) | service(ServiceFields?)

var current: Form? = none

pub fn open(form: Form) { @current = form }

pub view OpenForm() {
  match @current {
    some(:machine(original)) => <MachineForm original={original} on.close={@current = none}/>
    some(:service(original)) => <ServiceForm original={original} on.close={@current = none}/>
    none => {}
  }
}
