// An officer's unsaved copies of her trials, which have to outlast those trials.
import drafts
import storage
import ../../share/design { Design }
import ../../src/designs

// The design that each copy started from, by its trial's id. A form's Autosave keeps her changes,
// but only puts them back by itself over that same design. leftovers.stet erases both.
live originals = storage.slot("originals", Map<Text, Design>(), area: :unsent)

pub fn original(id: Str) -> Design? { @originals.value.get(id) }

// Changes that she has already made belong with the design that she made them to.
pub fn keep_original(id: Str, design: Design) {
  if original(id) is none or not has_changes(id) {
    @originals.change(it => { it[id] = design })
  }
}

// For a copy that has been saved or canceled. Changes that were made in another tab still need it.
pub fn forget_original(id: Str) {
  if unshown_changes(id).is_empty() {
    @originals.change(it => { _ = it.swap_remove(id) })
  }
}

pub fn has_changes(id: Str) -> Bool { drafts.all.any(it => copied_id(it) == id) }

// The changes that no form in this tab is showing.
fn unshown_changes(id: Str) -> List<drafts.Field> {
  drafts.all.filter(it => copied_id(it) == id).flat_map(it => it.unshown)
}

// This stands for the id in the name of a design that isn't a copy. Unsaved designs are already on
// people's devices under "like none", and would be lost if the name changed.
const not_a_copy = "none"

// The name that a new trial's changes are kept under. `like` is the id of the trial that it copies.
pub fn autosave_name(like: Str?) -> Text { "like {like else not_a_copy}" }

// Stet says where a form's changes belong by its path and its `autosave_name`.
fn copied_id(changes: drafts.Summary) -> Str? {
  like = try changes.place.strip_prefix("/new#like ")
  if like == not_a_copy { none } else { like }
}

// A trial's own screen leads back to its copy, so this only offers those whose trial has gone.
pub view UnsavedCopies(listed_ids: [Text]) {
  live ids = Set.of(@originals.value.keys() + drafts.all.filter_map(it => Text(try copied_id(it))))

  for id in @ids if not listed_ids.has(id) { <UnsavedCopy id={id}/> }
}

view UnsavedCopy(id: Text) {
  live start = Server.designs.starting_point(id)

  // The query is refused if she has handed the trial over. Reading that keeps it out of a notice.
  live is_deleted = @start.failure is none and @start is some(:copy_of(_, none))
  live new_title = unshown_changes(id).first_where(it => it.label == "Title")?.text
  live title = @new_title else original(id)?.title else "Untitled"

  if @is_deleted {
    <div class="alert warning row unsaved-copy">
      <p><b>{@title}</b>" is an unsaved copy of a trial that has been deleted."</p>
      <a class="button end" href="/new?like={id}" aria-label="Carry on with {@title}">"Carry on"</a>
    </div>
  }
}
