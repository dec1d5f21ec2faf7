// A board of machines and service copies, which rehearses taking each machine away.
import widgets/dialog
import widgets/shortcuts
import widgets/toasts
import widgets/tooltips
import ./dragging { BelowTray }
import ./fleet { Fleet }
import ./forms
import ./hotkeys
import ./plan_panel { PlanPanel }
import ./rehearsal
import ./service_panel { ServicePanel }
import ./toolbar { Toolbar }
import ./upgrade_panel { UpgradePanel }

view Page() {
  var listener = shortcuts.Listener()

  <div
    class="app"
    class.has-plan={rehearsal.is_open}
    on.keydown={if @listener.press(event, hotkeys.commands) is some(id) { hotkeys.run(id) }}
  >
    <Toolbar/>
    <Fleet/>
    if rehearsal.upgrade_plan is some(plan) {
      <UpgradePanel plan={plan}/>
    } else if rehearsal.subject is some(subject) {
      <PlanPanel subject={subject}/>
    } else {
      <BelowTray><ServicePanel/></BelowTray>
    }
    <forms.OpenForm/>
    <dialog.ConfirmDialog/>
    <toasts.ToastList/>
    <tooltips.Tooltips/>
  </div>
}
