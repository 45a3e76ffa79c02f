// Where an officer edits a draft.
import drafts
import editing { Draft }
import router
import ../../share/design { Design }
import ../../src/designs
import ./curtain { NoQuoting }
import ./design_fields { DesignFields, is_wording, SaveOrCancel }
import ./layout { Shell }
import ./soil_fields { CutOffPlots }

view EditTrialScreen(id: Text) at "/trials/{id}/edit" in Shell {
  live saved = await Server.designs.get(id)

  <main class="flow">
    if @saved is some(design) { <EditTrialForm id={id} saved={design}/> } else { <Opened id={id}/> }
  </main>
  <NoQuoting/>
}

view EditTrialForm(id: Text, saved: Design) {
  var draft = Draft.of(saved)
  var cut_off: CutOffPlots = Map()

  <title>"Edit {saved.title}"</title>
  <h1>"Edit {saved.title}"</h1>
  <form
    class="design"
    edits={edit @draft}
    key={id}
    on.submit={
      await Server.designs.update(id, form)
      router.push("/trials/{id}")
    }
  >
    <drafts.Autosave name="design"/>
    <DesignFields design={edit @draft} cut_off={edit @cut_off}/>
    <SaveOrCancel
      on.click={
        form.reset()
        router.push("/trials/{id}")
      }
    />
  </form>
}

// Takes the edit form's place. She can still read any wording that she hadn't saved.
view Opened(id: Text) {
  live unsaved = drafts.all.filter(draft => draft.path == "/trials/{id}/edit")
  live wording = @unsaved.flat_map(draft => draft.unshown).filter(it => is_wording(it.label))

  <title>"This trial has been opened"</title>
  <h1>"This trial has been opened, so its design can't change."</h1>
  <p><a class="button primary" href="/trials/{id}">"Go to the trial"</a></p>
  if not @unsaved.is_empty() {
    <section class="stack">
      <h2>"Your last changes weren't saved"</h2>
      for i, field in @wording key i { <blockquote>"{field.label}: {field.text}"</blockquote> }
    </section>
  }
}
