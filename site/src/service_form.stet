// Adds a service, or edits `original`.
import text_search
import widgets/combobox { MultiSelect, Option }
import ./cluster { Count }
import ./form_edits { ServiceFields }
import ./form_parts { FormDialog, NameField, Pair, SizeFields, TypedSize, size_advice }
import ./names
import ./store
import ./wording

pub view ServiceForm(original: ServiceFields?, on.close) {
  var name: Text = original?.name else ""
  var size = TypedSize.of(original?.needs)
  var copies: Count? = original?.copies else 2
  var minimum: Count? = original?.minimum else 1
  var is_spread = original?.is_spread else false
  var stops_with_machine = original?.stops_with_machine else false
  var rivals: List<Text> = original?.rivals else []
  var search = ""
  var problem: Text? = none
  live candidates = store.cluster.services.keys().filter(it => original?.name != it)

  fn refuse(why: Str) { @problem = why }

  fn save() {
    shown = copy original
    var typed = ServiceFields {
      name: names.tidy(@name),
      needs: @size.read() else return refuse(size_advice),
      copies: @copies else return,
      minimum: @minimum else return,
      is_spread: @is_spread,
      stops_with_machine: @stops_with_machine,
      rivals: @rivals,
    }

    // A name that's typed and not picked from the list still reads as a rule.
    unpicked = names.tidy(@search)
    if not unpicked.is_empty() and not typed.rivals.has(unpicked) {
      if not @candidates.has(unpicked) { return refuse("No other service is called {unpicked}.") }
      typed.rivals.push(unpicked)
    }

    store.change(it => form_edits.save_service(edit it, shown, typed)) catch refusal {
      return refuse(wording.problem(refusal))
    }

    on.close()
  }

  <FormDialog
    title={if original is some(service) { "Edit {service.name}" } else { "New service" }}
    problem={@problem}
    on.save={save()}
    on.close={on.close()}
  >
    <NameField name={edit @name}/>
    <fieldset>
      <legend>"Each copy needs"</legend>
      <SizeFields size={edit @size}/>
    </fieldset>
    <Pair>
      <label>"Copies" <input required inputmode="numeric" value={edit @copies}/></label>
      <label>"Must keep running" <input required inputmode="numeric" value={edit @minimum}/></label>
    </Pair>
    <label><input type="checkbox" checked={edit @is_spread}/>"At most one copy on a machine"</label>
    <label>
      <input type="checkbox" checked={edit @stops_with_machine}/>"Stops with its machine"
    </label>
    <RivalsField candidates={@candidates} rivals={edit @rivals} search={edit @search}/>
  </FormDialog>
}

view RivalsField(candidates: [Text], edit rivals: List<Text>, edit search: Text) {
  live matches = candidates.filter(it => text_search.contains(it, @search))

  if candidates.is_empty() and @rivals.is_empty() and @search.is_empty() { return }
  <div class="stack" style.gap="6px">
    <label for="rivals">"Never on a machine with"</label>
    <MultiSelect
      id="rivals"
      placeholder="Choose services"
      chosen={@rivals.map(option)}
      options={@matches.map(option)}
      no_options="No other service matches."
      on.search={@search = value}
      on.change={@rivals = value.map(it => it.value)}
    />
  </div>
}

fn option(name: Text) -> Option { Option { value: name, label: name } }
