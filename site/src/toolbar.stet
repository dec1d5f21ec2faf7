// The bar along the top of the page.
import icons { Icon }
import ./forms
import ./store

pub view Toolbar() {
  <header class="top">
    <img src="/icon.svg" alt="" width="26" height="26"/>
    <h1>"Server Drain Planner"</h1>
    <button
      class="ghost icon"
      aria-label="Undo"
      data-tip="Undo"
      disabled={not store.history.can_undo()}
      on.click={store.undo_change()}
    >
      <Icon name={icons.undo_2}/>
    </button>
    <button
      class="ghost icon"
      aria-label="Redo"
      data-tip="Redo"
      disabled={not store.history.can_redo()}
      on.click={store.redo_change()}
    >
      <Icon name={icons.redo_2}/>
    </button>
    <button on.click={forms.open(:machine(none))}><Icon name={icons.plus}/>"Add machine"</button>
  </header>
}
