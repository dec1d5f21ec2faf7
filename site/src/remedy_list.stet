// Buttons for the changes that would give a machine a plan, or every waiting machine a round.
import icons { Icon }
import ./remedies { Remedy, find_remedies, find_upgrade_remedies }
import ./store
import ./upgrade { Upgrade }
import ./wording

pub view RemedyList(source: Size) {
  live found = find_remedies(store.board, source, store.may_pause)

  <Buttons found={@found}/>
}

pub view UpgradeRemedyList(plan: Upgrade) {
  live found = find_upgrade_remedies(store.board, plan, store.may_pause)

  <Buttons found={@found}/>
}

view Buttons(found: List<Remedy>) {
  if found.is_empty() { return }
  <h3>"What would give a plan"</h3>
  for i, remedy in found key i {
    <button class="remedy" on.click={adopt(remedy)}>
      <Icon name={icons.lightbulb}/>
      {wording.remedy(remedy)}
    </button>
  }
}

fn adopt(remedy: Remedy) {
  if remedy == :allow_pausing {
    store.set_may_pause(true)
  } else {
    store.change_or_explain(it => remedy.apply(edit it))
  }

  Window.focus("plan-title")
}
