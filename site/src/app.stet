// A board of machines and service copies, which rehearses taking each machine away.
import icons { Icon }
import widgets/toasts
import widgets/tooltips
import ./fleet { Fleet }
import ./forms
import ./plan_panel { PlanPanel }
import ./rehearsal
import ./service_panel { ServicePanel }

view Page() {
  <div class="app">
    <header class="top">
      <img src="/icon.svg" alt="" width="26" height="26"/>
      <h1>"Server Drain Planner"</h1>
      <button on.click={forms.open(:machine(none))}><Icon name={icons.plus}/>"Add machine"</button>
    </header>
    <main><Fleet/></main>
    if rehearsal.subject is some(subject) {
      <PlanPanel subject={subject}/>
    } else {
      <ServicePanel/>
    }
    <forms.OpenForm/>
    <toasts.ToastList/>
    <tooltips.Tooltips/>
  </div>
}
