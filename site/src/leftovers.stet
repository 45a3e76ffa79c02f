// An unsaved design has hidden figures in it, and a trainee may use the computer next.
//
// Don't set `erase_unsent_at_sign_out` in place of these, since that also erases work when a
// session merely ends. Stet erases a trainee's unsent layout by itself.
import browser
import calls

// `drafts.discard` won't do, since it spares a design whose save hasn't been answered.
task erase_designs_at_sign_out {
  await calls.at_sign_out(() => {
    for key in Storage.keys(:unsent) { _ = Storage.set(:unsent, key, none) }
  })
}

// Signing in as someone else loads the page afresh, which starts this.
task erase_others_designs {
  id = Call.me()
  if id.is_empty() { return }

  had_texts = erase_others_texts(id)
  has_changed_hands = Storage.get(:device, "last account") is some(last) and last != id

  // This isn't done at every start, since a page test that uses IndexedDB needs Chromium.
  if had_texts or has_changed_hands { await erase_others_backups(id) }
  _ = Storage.set(:device, "last account", id)
}

// Stet's Storage only reaches the account that's signed in. So what follows goes by the names under
// which it keeps the others' work, and test/shared_computer.py fails if those change.
fn erase_others_texts(id: Str) -> Bool {
  texts = window.local_storage catch _ { return false }  // The browser lets us store nothing.
  others = List
    .filled_by(texts.length, i => texts.key(i))
    .filter_map(key => key)
    .filter(key => author_of(key) is some(author) and author != id)
  for key in others { texts.remove_item(key) }
  not others.is_empty()
}

// Gives none unless this is a key of some account's area `:unsent`.
fn author_of(key: Str) -> Str? {
  (area, _) = (try key.strip_prefix("stet-account/")).cut('/')
  area.strip_suffix(":unsent")
}

// Stet keeps these in case of a crash, and would put the texts back from them.
fn erase_others_backups(id: Text) {
  for database in await window.indexed_db.databases() {
    name = database.name else continue
    if name.strip_prefix("stet-unsent-files/") is some(owner) and owner != id and owner != "" {
      _ = window.indexed_db.delete_database(name)
    }
  }
}
