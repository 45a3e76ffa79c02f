// Drawings of what's under a field.
import ../../share/plan { Figures, Plan, SoilBonus, Tonnes }
import ./field_map { ClueIcons, FieldFrame, VarietyName }
import ./words

// The size of the bonus that's furthest from zero, which gets the deepest shade.
pub fn widest(soil: [SoilBonus]) -> Tonnes { soil.map(bonus => bonus.abs()).max() else 0.0 }

pub view SoilShade(bonus: Tonnes, widest: Tonnes) {
  if bonus != 0 {
    <span
      class="shade"
      class.rich={bonus > 0}
      style.opacity={F64(bonus.abs()) / F64(widest)}
    ></span>
  }
}

pub view SoilKey() {
  <p class="soil-key muted">"Poorer soil"<span></span>"Richer soil"</p>
}

// The two sets of figures that trainees can't see until the reveal.
pub view FiguresOverview(plan: Plan, figures: Figures) {
  live deepest = widest(figures.soil)

  <div class="workbench">
    <section class="stack">
      <h2>"Soil bonus, in t/ha"</h2>
      <FieldFrame grid={plan.grid} role="group" aria-label="Soil bonuses">
        for plot, bonus in figures.soil key plot {
          <div class="plot bare">
            <SoilShade bonus={bonus} widest={@deepest}/>
            <ClueIcons grid={plan.grid} clues={plan.clues} plot={plot}/>
            <b class="figure">{words.signed(bonus)}</b>
          </div>
        }
      </FieldFrame>
      <SoilKey/>
    </section>
    <section class="stack">
      <h2>"True yields"</h2>
      <ol class="list true-yields">
        for variety in plan.each_variety().sorted_by(it => -figures.true_yields[it]) key variety {
          <li>
            <div><VarietyName plan={plan} variety={variety}/></div>
            <b>"{figures.true_yields[variety]} t/ha"</b>
          </li>
        }
      </ol>
    </section>
  </div>
}
