// Which form is open. It's drawn apart from the board, so it outlasts a change from another tab.
import ./cluster { Machine }
import ./machine_form { MachineForm }

pub type Form = machine(Machine?)

var current: Form? = none

pub fn open(form: Form) { @current = form }

pub view OpenForm() {
  match @current {
    some(:machine(original)) => <MachineForm original={original} on.close={@current = none}/>
    none => {}
  }
}
