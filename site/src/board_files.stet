// Saves the board to a JSON file, and opens one. A script can write such a file too.
import browser
import json
import widgets/toasts
import ./cluster { Cluster, color_count }
import ./names
import ./store
import ./unreadable
import ./wording

pub fn download() {
  Files.download(File([json.pretty(json.encode(store.cluster))], "drain-board.json"))
}

pub fn download_unreadable() {
  text = unreadable.newest_text()
    else return toasts.show("This browser no longer has the unreadable board.", kind: :error)

  Files.download(File([text], "drain-board-unreadable.json"))
}

pub action open(file: File) {
  queue if running

  text = await Files.read_text(file) else return refuse("It couldn't be read as text.")

  // A misspelled field is refused, since skipping it could silently drop a rule.
  var opened = json.decode_strict<Cluster>(text) catch error {
    return refuse("It isn't a board: {error}")
  }

  names.tidy_all(edit opened) catch problem { return refuse(wording.problem(problem)) }
  add_colors(edit opened)
  store.change(it => it = copy opened) catch problem { return refuse(wording.problem(problem)) }
  toasts.show("The file is open. Undo brings back the board you had.", kind: :success)
}

// A file that a script wrote may give no colors, which would leave every service the same one.
fn add_colors(edit opened: Cluster) {
  if opened.services.any((_, service) => service.color != 0) { return }
  for at in 0..opened.services.size { opened.services.value_at(at).color = at % color_count }
}

fn refuse(why: Str) {
  toasts.show("The file wasn't opened. {why}", kind: :error, duration: 12s)
}
