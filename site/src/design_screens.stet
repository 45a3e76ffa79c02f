// The form in which an officer designs a trial.
import calls
import drafts
import editing { Draft }
import form_state
import icons { Icon }
import router
import widgets/dialog
import ../../share/design { Design, VarietyDesign }
import ../../share/refusals
import ../../src/designs { Original }
import ./copies
import ./curtain { Curtain }
import ./design_fields { DesignFields, is_wording }
import ./layout { Shell }
import ./soil_fields { CutOffPlots }
import ./suggestions

// `like` is the id of one of her trials to start from.
view NewTrialScreen(like: Text? = none) at "/new" in Shell {
  live original = await Server.designs.starting_point(like)

  <title>"New trial"</title>
  <main class="flow">
    if like is some(id) {
      <CopyForm id={id} saved={@original} key={id}/>
    } else {
      <NewTrialForm like={none} original={none}/>
    }
  </main>
  <NoQuoting/>
}

// `saved` is none once the trial has been deleted.
view CopyForm(id: Text, saved: Original?) {
  // Deleting the trial mustn't lift the curtain, and forgetting the original mustn't take the form.
  live stage = calls.keep_previous(saved?.stage)
  live original =
    calls.keep_previous(if saved is none { copies.original(id) } else { saved?.design })

  if @original.value is none and not copies.has_changes(id) {
    <h1>{refusals.no_such_trial}</h1>
    <a href="/">"Go to your trials"</a>
  } else {
    <Curtain stage={@stage.value else :draft}>
      <NewTrialForm like={id} original={@original.value}/>
    </Curtain>
  }
}

view NewTrialForm(like: Text?, original: Design?) {
  var draft = Draft<Design>.blank().preset((edit new) => {
    if original is some(design) { new.set(design) } else { start_level(edit new) }
  })

  var cut_off: CutOffPlots = Map()

  task keep_original {
    restart on original

    if like is some(id) and original is some(design) { copies.keep_original(id, design) }
  }

  fn fill_in_example() {
    if form_state.is_dirty("new-design") {
      is_sure = await dialog.confirm("Replace your design with an example?", accept: "Replace it")
      if not is_sure { return }
    }

    var rng = suggestions.new_rng()
    @draft.set(suggestions.example(edit rng))
    @cut_off.clear()
  }

  fn leave_for(address: Href) {
    if like is some(id) { copies.forget_original(id) }
    router.push(address)
  }

  <header>
    <h1>"New trial"</h1>
    <button on.click={await fill_in_example()}>
      <Icon name={icons.sparkles}/>"Fill in an example"
    </button>
  </header>
  if like is not none {
    <p class="alert warning">
      "This is a copy. If your trainees have seen the original's figures, change them."
    </p>
  }
  <form
    id="new-design"
    class="design"
    edits={edit @draft}
    key={like}
    on.submit={
      id = await Server.designs.create(form, like: like)
      leave_for("/trials/{id}")
    }
  >
    <drafts.Autosave name={copies.autosave_name(like)}/>
    <DesignFields design={edit @draft} cut_off={edit @cut_off}/>
    <footer>
      <button class="primary">"Save draft"</button>
      <button
        type="button"
        on.click={
          form.reset()
          leave_for("/")
        }
      >
        "Cancel"
      </button>
    </footer>
  </form>
}

fn start_level(edit design: Draft<Design>) {
  for _ in 0..4 { design.varieties.push(Draft<VarietyDesign>.blank()) }
  design.soil.set(List.filled(4, List.filled(6, 0.0)))
}

view EditTrialScreen(id: Text) at "/trials/{id}/edit" in Shell {
  live saved = await Server.designs.get(id)

  <main class="flow">
    if @saved is some(design) { <EditTrialForm id={id} saved={design}/> } else { <Opened id={id}/> }
  </main>
  <NoQuoting/>
}

view EditTrialForm(id: Text, saved: Design) {
  var draft = Draft.of(saved)
  var cut_off: CutOffPlots = Map()

  <title>"Edit {saved.title}"</title>
  <h1>"Edit {saved.title}"</h1>
  <form
    class="design"
    edits={edit @draft}
    key={id}
    on.submit={
      await Server.designs.update(id, form)
      router.push("/trials/{id}")
    }
  >
    <drafts.Autosave name="design"/>
    <DesignFields design={edit @draft} cut_off={edit @cut_off}/>
    <footer>
      <button class="primary">"Save draft"</button>
      <button
        type="button"
        on.click={
          form.reset()
          router.push("/trials/{id}")
        }
      >
        "Cancel"
      </button>
    </footer>
  </form>
}

// Takes the edit form's place. She can still read any wording that she hadn't saved.
view Opened(id: Text) {
  live unsaved = drafts.all.filter(draft => draft.path == "/trials/{id}/edit")
  live wording = @unsaved.flat_map(draft => draft.unshown).filter(it => is_wording(it.label))

  <title>"This trial has been opened"</title>
  <h1>"This trial has been opened, so its design can't change."</h1>
  <p><a class="button primary" href="/trials/{id}">"Go to the trial"</a></p>
  if not @unsaved.is_empty() {
    <section class="stack">
      <h2>"Your last changes weren't saved"</h2>
      for i, field in @wording key i { <blockquote>"{field.label}: {field.text}"</blockquote> }
    </section>
  }
}

// When new data takes a form away, Stet quotes its unsaved text in a notice, figures and all. It
// doesn't if the page has this list to put that text in.
pub view NoQuoting() { <div hidden><drafts.UnsavedDrafts/></div> }
