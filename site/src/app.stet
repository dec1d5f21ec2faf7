// A board of machines and service copies, which rehearses taking each machine away.
import widgets/tooltips
import ./fleet { Fleet }
import ./plan_panel { PlanPanel }
import ./rehearsal

view Page() {
  <div class="app">
    <header class="top">
      <img src="/icon.svg" alt="" width="26" height="26"/>
      <h1>"Server Drain Planner"</h1>
    </header>
    <main><Fleet/></main>
    if rehearsal.subject is some(subject) { <PlanPanel subject={subject}/> }
    <tooltips.Tooltips/>
  </div>
}
