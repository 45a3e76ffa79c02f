// The form in which an officer designs a trial.
import drafts
import editing { Draft }
import form_state
import icons { Icon }
import router
import widgets/dialog
import ../../share/design { Design, VarietyDesign }
import ../../src/designs
import ./curtain { Curtain }
import ./design_fields { DesignFields, is_wording }
import ./layout { Shell }
import ./soil_fields { CutOffPlots }
import ./suggestions

// `like` is the id of one of her trials to start from.
view NewTrialScreen(like: Text? = none) at "/new" in Shell {
  live original = await Server.designs.starting_point(like)

  <title>"New trial"</title>
  <main class="flow">
    <Curtain stage={@original?.stage else :draft} key={like}>
      <NewTrialForm like={like} original={@original?.design}/>
    </Curtain>
  </main>
  <NoQuoting/>
}

view NewTrialForm(like: Text?, original: Design?) {
  var draft = Draft<Design>.blank().preset((edit new) => {
    if original is some(design) { new.set(design) } else { start_level(edit new) }
  })

  var cut_off: CutOffPlots = Map()

  fn fill_in_example() {
    if form_state.is_dirty("new-design") {
      is_sure = await dialog.confirm("Replace your design with an example?", accept: "Replace it")
      if not is_sure { return }
    }

    var rng = suggestions.new_rng()
    @draft.set(suggestions.example(edit rng))
    @cut_off.clear()
  }

  <header>
    <h1>"New trial"</h1>
    <button on.click={await fill_in_example()}>
      <Icon name={icons.sparkles}/>"Fill in an example"
    </button>
  </header>
  if original is not none {
    <p class="alert warning">
      "This is a copy. If your trainees have seen the original's figures, change them."
    </p>
  }
  <form
    id="new-design"
    class="design"
    edits={edit @draft}
    key={like}
    on.submit={
      id = await Server.designs.create(form, like: like)
      router.push("/trials/{id}")
    }
  >
    <drafts.Autosave name="like {like else "none"}"/>
    <DesignFields design={edit @draft} cut_off={edit @cut_off}/>
    <footer>
      <button class="primary">"Save draft"</button>
      <button
        type="button"
        on.click={
          form.reset()
          router.push("/")
        }
      >
        "Cancel"
      </button>
    </footer>
  </form>
}

fn start_level(edit design: Draft<Design>) {
  for _ in 0..4 { design.varieties.push(Draft<VarietyDesign>.blank()) }
  design.soil.set(List.filled(4, List.filled(6, 0.0)))
}

view EditTrialScreen(id: Text) at "/trials/{id}/edit" in Shell {
  live saved = await Server.designs.get(id)

  <main class="flow">
    if @saved is some(design) { <EditTrialForm id={id} saved={design}/> } else { <Opened id={id}/> }
  </main>
  <NoQuoting/>
}

view EditTrialForm(id: Text, saved: Design) {
  var draft = Draft.of(saved)
  var cut_off: CutOffPlots = Map()

  <title>"Edit {saved.title}"</title>
  <h1>"Edit {saved.title}"</h1>
  <form
    class="design"
    edits={edit @draft}
    key={id}
    on.submit={
      await Server.designs.update(id, form)
      router.push("/trials/{id}")
    }
  >
    <drafts.Autosave name="design"/>
    <DesignFields design={edit @draft} cut_off={edit @cut_off}/>
    <footer>
      <button class="primary">"Save draft"</button>
      <button
        type="button"
        on.click={
          form.reset()
          router.push("/trials/{id}")
        }
      >
        "Cancel"
      </button>
    </footer>
  </form>
}

// Takes the edit form's place. She can still read any wording that she hadn't saved.
view Opened(id: Text) {
  live unsaved = drafts.all.filter(draft => draft.path == "/trials/{id}/edit")
  live wording = @unsaved.flat_map(draft => draft.unshown).filter(it => is_wording(it.label))

  <title>"This trial has been opened"</title>
  <h1>"This trial has been opened, so its design can't change."</h1>
  <p><a class="button primary" href="/trials/{id}">"Go to the trial"</a></p>
  if not @unsaved.is_empty() {
    <section class="stack">
      <h2>"Your last changes weren't saved"</h2>
      for i, field in @wording key i { <blockquote>"{field.label}: {field.text}"</blockquote> }
    </section>
  }
}

// When new data takes a form away, Stet quotes its unsaved text in a notice, figures and all. It
// doesn't if the page has this list to put that text in.
pub view NoQuoting() { <div hidden><drafts.UnsavedDrafts/></div> }
