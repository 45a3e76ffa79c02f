// The harvests of the layouts that trainees handed in, one at a time.
import ../../share/blocks { as_marks }
import ../../share/harvest { Harvest }
import ../../share/plan { Plan }
import ../../share/work { Entry }
import ../../src/trials { Detail, Trainee }
import ./field_map { FieldFrame }
import ./report { HarvestedPlot, Report }
import ./words

// What a trainee handed in, and what it would have harvested.
pub data Outcome { trainee: Trainee, entry: Entry, harvest: Harvest }

pub fn outcomes_of(trial: Detail) -> List<Outcome> {
  // A harvest comes from the trial's figures and the plots that were sown, whatever the blocks are.
  claim every outcome in result {
    outcome.trainee.work == outcome.entry
      and trial.figures == outcome.harvest.figures
      and outcome.harvest.layout == outcome.entry.layout
  }

  trial.trainees.filter_map(trainee => {
    entry = try trainee.work
    Outcome {
      trainee,
      entry,
      harvest: Harvest { figures: try trial.figures, layout: entry.layout },
    }
  })
}

// Until they choose someone, a trainee is shown their own.
pub fn chosen_outcome(outcomes: [Outcome], trainee_id: Text?) -> Outcome? {
  outcomes.min_by(it => (it.trainee.id != trainee_id, not it.trainee.is_me))
}

pub view Results(plan: Plan, outcomes: [Outcome], shown: Outcome, on.choose: Text) {
  <div class="row whose">
    <label>
      "Layout by"
      <select value={shown.trainee.id} on.change={on.choose(value)}>
        for outcome in outcomes key outcome.trainee.id {
          <option value={outcome.trainee.id}>{words.name_of(outcome.trainee)}</option>
        }
      </select>
    </label>
    if not shown.entry.reasoning.is_blank() { <blockquote>{shown.entry.reasoning}</blockquote> }
  </div>
  <Report plan={plan} harvest={shown.harvest} blocks={shown.entry.blocks}>
    <FieldFrame
      grid={plan.grid}
      marks={as_marks(shown.entry.blocks)}
      role="group"
      aria-label="The harvested field"
    >
      for plot in 0..plan.grid.plot_count() {
        <div
          class="plot bare harvesting"
          style.animation-delay="{(plan.grid.row_of(plot) + plan.grid.column_of(plot)) * 50}ms"
        >
          <HarvestedPlot
            plan={plan}
            harvest={shown.harvest}
            plot={plot}
            block={shown.entry.blocks.get(plot)}
          />
        </div>
      }
    </FieldFrame>
  </Report>
}
