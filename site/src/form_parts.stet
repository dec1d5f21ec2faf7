// What the machine's form and the service's have in common.
import widgets/dialog
import ./resources { Resource, Resources, figure, read_amount }

// A click outside doesn't close this, since that would lose what has been typed.
pub view FormDialog(title: Str, problem: Text?, on.save, on.close, children: view()) {
  <dialog.AlertDialog aria-label={title} on.close={on.close()}>
    <form on.submit={on.save()}>
      <h2>{title}</h2>
      children()
      if problem is some(message) { <p class="alert danger" role="alert">{message}</p> }
      <footer>
        <button type="button" on.click={on.close()}>"Cancel"</button>
        <button class="primary">"Save"</button>
      </footer>
    </form>
  </dialog.AlertDialog>
}

pub view NameField(edit name: Text) {
  <label>
    "Name"
    <input
      required
      autofocus
      autocomplete="off"
      autocapitalize="off"
      spellcheck="false"
      value={edit @name}
    />
  </label>
}

// Sizes are kept as text while they're typed, since a field that's tied to an Amount would show 16
// as "16.000".
pub data TypedSize { memory: Text = "", processors: Text = "" }

pub const size_advice =
  "Memory and processors are numbers such as 16 or 0.25, from 0.001 to 1000000."

pub fn TypedSize.of(size: Resources?) -> TypedSize {
  known = size else return TypedSize {}
  TypedSize { memory: figure(known.memory.units), processors: figure(known.processors.units) }
}

pub fn TypedSize.read(self) -> Resources? {
  Resources { memory: try read_amount(@memory), processors: try read_amount(@processors) }
}

pub view SizeFields(edit size: TypedSize) {
  <Pair>
    <AmountField resource={:memory} typed={edit @size.memory}/>
    <AmountField resource={:processors} typed={edit @size.processors}/>
  </Pair>
}

view AmountField(resource: Resource, edit typed: Text) {
  <label>
    {resource.label}
    <span class="input">
      <input
        required
        inputmode="decimal"
        aria-label="{resource.label} in {resource.unit}"
        value={edit @typed}
      />
      <span>{resource.unit}</span>
    </span>
  </label>
}

pub view Pair(children: view()) {
  <div class="pair">children()</div>
}
