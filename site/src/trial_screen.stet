// One trial. Which parts it has depends on its stage, and on who is looking.
import widgets/tabs
import ../../share/stage { Stage }
import ../../src/trials { Detail }
import ./controls { Controls }
import ./curtain { Curtain }
import ./editor { Editor }
import ./gallery { Gallery }
import ./group { Group }
import ./layout { Shell }
import ./method_table { MethodTable }
import ./overview { FieldOverview, Roster }
import ./results { Results }
import ./soil_map { FiguresOverview }
import ./what_if { WhatIf }
import ./words

table Part | label: Str {
  results  | "Harvest"
  group    | "Group"
  editor   | "Your layout"
  gallery  | "Layouts"
  roster   | "Trainees"
  field    | "Field"
  figures  | "Figures"
  what_if  | "What if?"
  methods  | "Methods"
}

fn parts_of(trial: Detail) -> List<Part> {
  stage = trial.summary.stage
  is_sowing = stage is :open and trial.summary.standing.takes_part
  Part.all.filter(part => match part {
    :results | :group => stage is :revealed and trial.summary.layout_count > 0
    :editor => is_sowing
    :gallery => stage is :locked
    :roster => stage is not :draft and trial.summary.standing.may_run
    :field => not is_sowing
    :figures | :what_if | :methods => trial.figures is not none
  })
}

// This is shown until another is chosen. After the reveal, the code is only for latecomers.
fn first_part(parts: [Part], stage: Stage) -> Part {
  if parts[0] is :roster and stage is :revealed { :field } else { parts[0] }
}

view TrialScreen(id: Text) at "/trials/{id}" in Shell {
  live trial = await Server.trials.get(id)
  live summary = @trial.summary

  <title>{@summary.plan.title}</title>
  <main class="flow">
    <header>
      <hgroup>
        <h1>{@summary.plan.title}</h1>
        <p>"{words.plan_in_brief(@summary.plan)} · run by {@summary.officer}"</p>
      </hgroup>
      <ol class="stages" aria-label="Stages">
        for stage in Stage.all {
          <li aria-current={if stage == @summary.stage { "step" }}>
            {words.stage_label(stage)}
          </li>
        }
      </ol>
    </header>
    if @summary.standing.may_run { <Controls summary={@summary}/> }

    // The key takes everyone to a new stage's first part.
    <Parts trial={@trial} key={@summary.stage}/>
  </main>
}

view Parts(trial: Detail) {
  var chosen: Part? = none
  live parts = parts_of(trial)
  live shown =
    @parts.first_where(part => part == @chosen) else first_part(@parts, trial.summary.stage)

  if @parts.size == 1 {
    <PartBody trial={trial} part={@shown} on.show={@chosen = value}/>
  } else {
    <tabs.Tabs
      id="parts"
      aria-label="Parts of this trial"
      items={@parts}
      selected={@shown}
      on.select={@chosen = value}
    >
      view label(part) { {part.label} }
    </tabs.Tabs>
    <tabs.Panel id="parts">
      <PartBody trial={trial} part={@shown} on.show={@chosen = value}/>
    </tabs.Panel>
  }
}

view PartBody(trial: Detail, part: Part, on.show: Part) {
  var trainee_id: Text? = none
  live plan = trial.summary.plan
  live my_work = trial.trainees.first_where(it => it.is_me)?.work
  live my_blocks = @my_work?.blocks else []
  live outcomes = results.outcomes_of(trial)
  live outcome = results.chosen_outcome(@outcomes, @trainee_id)

  <div class="part">
    match part {
      :results => if @outcome is some(shown) {
        <Results plan={@plan} outcomes={@outcomes} shown={shown} on.choose={@trainee_id = value}/>
      }
      :group => <Group
        plan={@plan}
        outcomes={@outcomes}
        on.choose={
          @trainee_id = value
          on.show(:results)
        }
      />
      :editor => <Editor id={trial.summary.id} plan={@plan} handed_in={@my_work}/>
      :gallery => <Gallery trial={trial}/>
      :roster => <Roster trial={trial}/>
      :field => <FieldOverview plan={@plan}/>
      :figures | :what_if | :methods => if trial.figures is some(figures) {
        <Curtain stage={trial.summary.stage}>
          match part {
            // A draft can be edited meanwhile, and a layout only fits a field of one shape.
            :what_if => <WhatIf
              plan={@plan}
              figures={figures}
              own={@my_work?.layout}
              own_blocks={@my_blocks}
              key={(@plan.grid.rows, @plan.grid.columns, @plan.varieties.size)}
            />
            :methods => <MethodTable plan={@plan} figures={figures} own_blocks={@my_blocks}/>
            else => <FiguresOverview plan={@plan} figures={figures}/>
          }
        </Curtain>
      }
    }
  </div>
}
