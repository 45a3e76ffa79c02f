// The form that saves a design as a new draft.
//
// It has its own <form>, like the one for editing, since Stet only keeps a draft safe through a
// lost reply if the form's own view holds that draft and sends it. The two share all that's inside.
import drafts
import editing { Draft }
import form_state
import icons { Icon }
import widgets/dialog
import ../../share/design { Design, VarietyDesign }
import ../../src/designs
import ./chance
import ./copies
import ./design_fields { DesignFields, SaveOrCancel }
import ./soil_fields { CutOffPlots }
import ./suggestions

// It starts from `start`, or else from a level field. `like` is the id of the trial that it copies.
// Its children go under the heading, and `on.leave` is told where to go after Save or Cancel.
pub view NewTrialForm(
  start: Design? = none,
  like: Text? = none,
  children: view() = view() {},
  on.leave: Href,
) {
  var draft = Draft<Design>.blank().preset((edit new) => {
    if start is some(design) { new.set(design) } else { start_level(edit new) }
  })

  var cut_off: CutOffPlots = Map()

  fn fill_in_example() {
    if form_state.is_dirty("new-design") {
      is_sure = await dialog.confirm("Replace your design with an example?", accept: "Replace it")
      if not is_sure { return }
    }

    var rng = chance.new_rng()
    @draft.set(suggestions.example(edit rng))
    @cut_off.clear()
  }

  <header>
    <h1>"New trial"</h1>
    <button on.click={await fill_in_example()}>
      <Icon name={icons.sparkles}/>"Fill in an example"
    </button>
  </header>
  children()
  <form
    id="new-design"
    class="design"
    edits={edit @draft}
    key={like}
    on.submit={
      id = await Server.designs.create(form, like: like)
      await on.leave("/trials/{id}")
    }
  >
    <drafts.Autosave name={copies.autosave_name(like)}/>
    <DesignFields design={edit @draft} cut_off={edit @cut_off}/>
    <SaveOrCancel
      on.click={
        form.reset()
        on.leave("/")
      }
    />
  </form>
}

fn start_level(edit design: Draft<Design>) {
  for _ in 0..4 { design.varieties.push(Draft<VarietyDesign>.blank()) }
  design.soil.set(List.filled(4, List.filled(6, 0.0)))
}
