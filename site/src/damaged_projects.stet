// The texts of stored projects that couldn't be read, which are kept until each is dismissed.
import storage
import ./rules/project { Project }
import ./saving { project_key }
import ./workbench

pub var texts = find_texts()
live other_tabs = storage.watch(project_key, on.outside_change: @texts = find_texts())

pub fn dismiss(text: Str) {
  // Changes that had no room beside the damaged text are saved in its place.
  work = copy workbench.current
  for key in damaged_keys() {
    if Storage.get(:local, key) != text { continue }
    _ = Storage.set(:local, key, none)
    if key == project_key { workbench.store(work) }
  }

  @texts = find_texts()
}

// A damaged text stays where it is until the next save, when the slot gives it a key of its own.
fn damaged_keys() -> List<Text> {
  var keys = Storage.keys(:local).filter(key => key.starts_with("{project_key}.unread"))
  if saving.stored_text() is some(text) and Project.decode(text) is none { keys.push(project_key) }

  keys
}

fn find_texts() -> List<Text> {
  Set.of(damaged_keys().filter_map(key => Storage.get(:local, key))).keys()
}
