// Saved plans that can't be read. Each is on offer until it has been downloaded or discarded.
import browser
import json
import page { StorageArea }
import storage
import ../rules/plan { Plan }

// A slot won't save over text that it can't read until it has copied that to "plan.unread", or to
// "plan.unread.2" and so on. Older versions of the page kept their plans in :local.
const areas: List<StorageArea> = [:unsent, :local]

data Saved { area: StorageArea, key: Text, text: Text }

var found = find()
live other_tabs = storage.watch("plan", on.outside_change: look_again())

pub live texts = Set.of(@found.map(saved => saved.text)).keys()

fn find() -> List<Saved> {
  var all = List<Saved>()
  for area in areas {
    for key in Storage.keys(area) {
      if key != "plan" and not key.starts_with("plan.unread") { continue }
      text = Storage.get(area, key) else continue
      if key != "plan" or json.try_decode<Plan>(text) is none {
        all.push(Saved { area, key, text })
      }
    }
  }

  all
}

fn look_again() { @found = find() }

pub fn download(text: Str) {
  claim before erase(erased) { erased == text and Files.download called }

  Files.download(File([text], "unreadable-plan.json"))
  erase(text)
}

pub fn discard(text: Str) { erase(text) }

// It looks afresh, since a save may have moved the text and put a good plan in its place.
fn erase(text: Str) {
  for saved in find() {
    if saved.text == text { _ = Storage.set(saved.area, saved.key, none) }
  }

  look_again()
}
