// The harvests of the layouts that trainees handed in, one at a time.
import ../../share/blocks { as_marks, Block }
import ../../share/harvest { Harvest }
import ../../share/plan { Plan }
import ../../src/trials { Detail, Trainee }
import ./field_map { FieldFrame }
import ./report { HarvestedPlot, Report }
import ./words

pub data Outcome { trainee: Trainee, harvest: Harvest, blocks: List<Block>, reasoning: Text }

pub fn outcomes_of(trial: Detail) -> List<Outcome> {
  // A harvest comes from the trial's figures and the plots that were sown, whatever the blocks are.
  claim every outcome in result {
    outcome.trainee.work is some(work)
      and trial.figures == outcome.harvest.figures
      and outcome.harvest.layout == work.layout
      and outcome.blocks == work.blocks
  }

  trial.trainees.filter_map(trainee => {
    work = try trainee.work
    Outcome {
      trainee,
      harvest: Harvest { figures: try trial.figures, layout: work.layout },
      blocks: work.blocks,
      reasoning: work.reasoning,
    }
  })
}

// Until they choose someone, a trainee is shown their own.
pub fn chosen_outcome(outcomes: [Outcome], trainee_id: Text?) -> Outcome? {
  outcomes.min_by(it => (it.trainee.id != trainee_id, not it.trainee.is_me))
}

pub view Results(plan: Plan, outcomes: [Outcome], shown: Outcome, on.choose: Text) {
  <div class="row whose">
    <label>
      "Layout by"
      <select value={shown.trainee.id} on.change={on.choose(value)}>
        for outcome in outcomes key outcome.trainee.id {
          <option value={outcome.trainee.id}>{words.name_of(outcome.trainee)}</option>
        }
      </select>
    </label>
    if not shown.reasoning.is_blank() { <blockquote>{shown.reasoning}</blockquote> }
  </div>
  <Report plan={plan} harvest={shown.harvest} blocks={shown.blocks}>
    <FieldFrame
      grid={plan.grid}
      marks={as_marks(shown.blocks)}
      role="group"
      aria-label="The harvested field"
    >
      for plot in 0..plan.grid.plot_count() {
        <div
          class="plot bare harvesting"
          style.animation-delay="{(plan.grid.row_of(plot) + plan.grid.column_of(plot)) * 50}ms"
        >
          <HarvestedPlot
            plan={plan}
            harvest={shown.harvest}
            plot={plot}
            block={shown.blocks.get(plot)}
          />
        </div>
      }
    </FieldFrame>
  </Report>
}
