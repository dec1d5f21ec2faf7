// Adds a service, or edits the one that's called `old_name`.
import text_search
import widgets/combobox { MultiSelect, Option }
import ./cluster { Count, Service }
import ./edits
import ./form_parts { FormDialog, NameField, Pair, SizeFields, TypedSize, size_advice }
import ./store
import ./wording

pub view ServiceForm(old_name: Text?, on.close) {
  live original: Service? = store.cluster.services.get(try old_name)

  var name: Text = old_name else ""
  var size = TypedSize.of(@original?.needs)
  var copies: Count? = @original?.copies else 2
  var minimum: Count? = @original?.minimum else 1
  var is_spread = @original is some(service) and service.apart_from.has(@name)
  var rivals: List<Text> = if @original is none { [] } else { edits.rivals(store.cluster, @name) }
  var first_rivals = @rivals
  var problem: Text? = none

  fn refuse(why: Str) { @problem = why }

  fn save() {
    (former, new_name, shown) = (copy old_name, Text(@name.trim()), copy @first_rivals)
    var service = Service {
      needs: @size.read() else return refuse(size_advice),
      copies: @copies else return,
      minimum: @minimum else return,
      apart_from: @rivals,
      color: @original?.color else edits.least_used_color(store.cluster),
    }

    if @is_spread { service.apart_from.push(new_name) }
    store.change(it => {
      whole = edits.with_unseen_rules(service, former, shown, it)
      edits.save_service(edit it, former, new_name, whole)
    }) catch refusal {
      return refuse(wording.problem(refusal))
    }

    on.close()
  }

  <FormDialog
    title={if old_name is some(known) { "Edit {known}" } else { "New service" }}
    problem={@problem}
    on.save={save()}
    on.close={on.close()}
  >
    <NameField name={edit @name}/>
    <fieldset>
      <legend>"Each copy needs"</legend>
      <SizeFields size={edit @size}/>
    </fieldset>
    <Pair>
      <label>"Copies" <input required inputmode="numeric" value={edit @copies}/></label>
      <label>"Must keep running" <input required inputmode="numeric" value={edit @minimum}/></label>
    </Pair>
    <label><input type="checkbox" checked={edit @is_spread}/>"At most one copy on a machine"</label>
    <RivalsField
      candidates={store.cluster.services.keys().filter(it => old_name != it)}
      rivals={edit @rivals}
    />
  </FormDialog>
}

view RivalsField(candidates: [Text], edit rivals: List<Text>) {
  var search = ""
  live matches = candidates.filter(it => text_search.contains(it, @search))

  if candidates.is_empty() and @rivals.is_empty() { return }
  <div class="stack" style.gap="6px">
    <label for="rivals">"Never on a machine with"</label>
    <MultiSelect
      id="rivals"
      placeholder="Choose services"
      chosen={@rivals.map(option)}
      options={@matches.map(option)}
      no_options="No other service matches."
      on.search={@search = value}
      on.change={@rivals = value.map(it => it.value)}
    />
  </div>
}

fn option(name: Text) -> Option { Option { value: name, label: name } }
