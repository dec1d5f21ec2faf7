// Adds a machine, or edits `original`.
import ./cluster { Machine }
import ./form_edits
import ./form_parts { FormDialog, NameField, SizeFields, TypedSize, size_advice }
import ./names
import ./store
import ./wording

pub view MachineForm(original: Machine?, on.close) {
  var name: Text = original?.name else store.cluster.unused_name("node")
  var size = TypedSize.of(original?.capacity)
  var problem: Text? = none

  fn refuse(why: Str) { @problem = why }

  fn save() {
    capacity = @size.read() else return refuse(size_advice)
    (shown, new_name) = (copy original, names.tidy(@name))
    store.change(it => form_edits.save_machine(edit it, shown, new_name, capacity)) catch refusal {
      return refuse(wording.problem(refusal))
    }

    on.close()
  }

  <FormDialog
    title={if original is some(machine) { "Edit {machine.name}" } else { "New machine" }}
    problem={@problem}
    on.save={save()}
    on.close={on.close()}
  >
    <NameField name={edit @name}/>
    <SizeFields size={edit @size}/>
  </FormDialog>
}
