// The bar along the top of the page.
import icons { Icon }
import storage
import uploads
import widgets/dialog
import widgets/menus { Menu, MenuItem }
import ./board_files
import ./forms
import ./help { Help }
import ./machine_edits
import ./store
import ./unreadable

pub view Toolbar() {
  <header class="top">
    <img src="/icon.svg" alt="" width="26" height="26"/>
    <h1>"Server Drain Planner"</h1>
    <button
      class="ghost icon"
      aria-label="Undo"
      data-tip="Undo"
      disabled={not store.history.can_undo()}
      on.click={store.undo_change()}
    >
      <Icon name={icons.undo_2}/>
    </button>
    <button
      class="ghost icon"
      aria-label="Redo"
      data-tip="Redo"
      disabled={not store.history.can_redo()}
      on.click={store.redo_change()}
    >
      <Icon name={icons.redo_2}/>
    </button>
    <uploads.FileButton
      class="ghost icon"
      aria-label="Open a board's file"
      data-tip="Open a board's file"
      accept=".json,application/json"
      multiple={false}
      on.files={for file in value { board_files.open(file) }}
    >
      <Icon name={icons.folder_open}/>
    </uploads.FileButton>
    <BoardMenu/>
    <button on.click={forms.open(:machine(none))}><Icon name={icons.plus}/>"Add machine"</button>
  </header>
}

view BoardMenu() {
  var shows_help = false

  <Menu class="ghost">
    view label() { "Board" <Icon name={icons.chevron_down}/> }
    <MenuItem on.click={board_files.download()}>"Download as a file"</MenuItem>
    <UnreadableItem/>
    <MenuItem on.click={store.change_or_explain(it => machine_edits.start_new_upgrade(edit it))}>
      "Start a new upgrade"
    </MenuItem>
    <MenuItem on.click={start_over(with_example: false)}>"Start an empty board"</MenuItem>
    <MenuItem on.click={start_over(with_example: true)}>"Load the example"</MenuItem>
    <MenuItem on.click={@shows_help = true}>"How it works"</MenuItem>
  </Menu>
  if @shows_help { <Help on.close={@shows_help = false}/> }
}

// This looks in the storage each time that the menu opens.
view UnreadableItem() {
  var text = unreadable.newest_text()
  live other_tabs =
    storage.watch(unreadable.board_key, on.outside_change: @text = unreadable.newest_text())

  if @text is none { return }
  <MenuItem on.click={board_files.download_unreadable()}>"Download the unreadable board"</MenuItem>
}

// Undo doesn't outlast a reload, so losing a whole board is worth a question.
action start_over(with_example: Bool = false) {
  skip if running

  detail = "Its machines and services will go. You can undo this until you leave the page."
  if not await dialog.confirm("Replace this board?", detail: detail, accept: "Replace") { return }
  if with_example { store.load_example() } else { store.clear() }
}
