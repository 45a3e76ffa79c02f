// Everyone's locked layouts, side by side, for the group to argue over before the reveal.
import ../../share/blocks { as_marks }
import ../../src/trials { Detail }
import ./field_map { FieldMap }
import ./words

pub view Gallery(trial: Detail) {
  live plan = trial.summary.plan

  if trial.summary.standing.takes_part and not trial.summary.has_handed_in {
    <p class="alert warning">
      "The layouts were locked before you handed one in. Your officer can reopen the trial."
    </p>
  }
  if trial.summary.layout_count == 0 {
    <p class="empty">"Nobody has handed in a layout."</p>
  } else {
    <hgroup>
      <h2>"Which of these would you trust?"</h2>
      <p>"The layouts are locked. The harvest will appear here when it's revealed."</p>
    </hgroup>
  }
  <ul class="tiles">
    for trainee in trial.trainees {
      work = trainee.work else continue
      <li class="card stack">
        <h3>{words.name_of(trainee)}</h3>
        <FieldMap
          grid={@plan.grid}
          clues={@plan.clues}
          sown={work.layout.plots}
          marks={as_marks(work.blocks)}
          label="{trainee.name}'s layout"
        />
        if not work.reasoning.is_blank() { <blockquote>{work.reasoning}</blockquote> }
      </li>
    }
  </ul>
}
