// The parts that the forms for a new trial and for an edit share, apart from the soil.
import editing { Draft }
import icons { Icon }
import ../../share/design { Design, uneven_share, VarietyDesign }
import ../../share/field { Clue, Feature, Place }
import ../../share/plan { max_clues, max_varieties }
import ./field_map { letter, Stake }
import ./layout { Field }
import ./soil_fields { CutOffPlots, SoilFields }

pub view DesignFields(edit design: Draft<Design>, edit cut_off: CutOffPlots) {
  live plot_count = @design.soil.sum(row => row.size)

  <div class="halves">
    <div class="part">
      <section class="stack">
        <div class="columns">
          <Field label="Title" value={edit @design.title} required/>
          <Field label="Crop" value={edit @design.crop} required/>
        </div>
        <div>
          <label>"Briefing for trainees" <textarea value={edit @design.briefing}></textarea></label>
        </div>
        <label>
          <input type="checkbox" checked={edit @design.requires_blocks}/>"Blocks required"
        </label>
      </section>
      <VarietyFields varieties={edit @design.varieties} plot_count={@plot_count}/>
      <ClueFields clues={edit @design.clues}/>
    </div>
    <SoilFields
      soil={edit @design.soil}
      cut_off={edit @cut_off}
      clues={@design.clues.filter_map(clue => clue.value())}
      lowest_yield={@design.varieties.filter_map(it => it.true_yield.value()).min()}
    />
  </div>
}

// Its handlers go to Cancel, which has to reset the form, or the design would come back.
pub view SaveOrCancel(...button) {
  <footer>
    <button class="primary">"Save draft"</button>
    <button type="button" ...>"Cancel"</button>
  </footer>
}

// Whether the field that has this label is free text, which trainees would see anyway.
pub fn is_wording(label: Str) -> Bool { label is "Title" | "Crop" | "Briefing for trainees" }

view VarietyFields(edit varieties: Draft<List<VarietyDesign>>, plot_count: Size) {
  <section class="stack">
    <hgroup><h2>"Varieties"</h2><p>"Trainees see the names, but not the true yields."</p></hgroup>
    for i, _ in @varieties key i {
      <div class="variety-fields">
        <Stake variety={i}/>
        <div>
          <input
            aria-label="Name of {letter(i)}"
            placeholder="Name"
            value={edit @varieties[i].name}
            required
          />
        </div>
        <div>
          <label class="input">
            <input
              aria-label="True yield of {letter(i)}"
              placeholder="Yield"
              inputmode="decimal"
              value={edit @varieties[i].true_yield}
              required
            />
            <span>"t/ha"</span>
          </label>
        </div>
        <RemoveButton
          what="variety {letter(i)}"
          disabled={@varieties.size <= 2}
          on.remove={_ = @varieties.remove(i)}
        />
      </div>
    }
    <div class="row">
      <button
        type="button"
        disabled={@varieties.size >= max_varieties}
        on.click={_ = @varieties.add()}
      >
        <Icon name={icons.plus}/>"Add a variety"
      </button>
      if uneven_share(plot_count, @varieties.size) is some(reason) {
        <output class="warning">{reason}</output>
      } else {
        <output class="muted">
          "Each gets {plot_count / @varieties.size} of the {plot_count} plots."
        </output>
      }
    </div>
  </section>
}

view ClueFields(edit clues: Draft<List<Clue>>) {
  <section class="stack">
    <hgroup>
      <h2>"Clues"</h2>
      <p>"Trainees see these on the field. For a slope, choose where its foot is."</p>
    </hgroup>
    for i, _ in @clues key i {
      <div class="clue-fields">
        <select aria-label="Clue {i + 1}" value={edit @clues[i].feature}>
          for feature in Feature.all { <option value={feature.name}>{feature.label}</option> }
        </select>
        <select aria-label="Place of clue {i + 1}" value={edit @clues[i].place}>
          for place in Place.all { <option value={place.name}>{place.label}</option> }
        </select>
        <RemoveButton what="clue {i + 1}" on.remove={_ = @clues.remove(i)}/>
      </div>
    }
    <div class="row">
      <button
        type="button"
        disabled={@clues.size >= max_clues}
        on.click={@clues.push(Draft.of(Clue { feature: :wet, place: :north_west }))}
      >
        <Icon name={icons.plus}/>"Add a clue"
      </button>
    </div>
  </section>
}

// The next row moves under the pointer, so the second half of a double click is ignored.
view RemoveButton(what: Str, on.remove, ...button) {
  <button
    type="button"
    class="ghost icon"
    aria-label="Remove {what}"
    on.click={if event.click_count < 2 { on.remove() }}
    ...
  >
    <Icon name={icons.x}/>
  </button>
}
