// A trial's field as trainees find it, and who has joined.
import avatar { Avatar }
import browser
import icons { Icon }
import widgets/toasts
import ../../share/plan { Plan }
import ../../src/trials { Detail }
import ./field_map { Briefing, FieldMap, VarietyName }

pub view FieldOverview(plan: Plan) {
  <div class="workbench">
    <FieldMap grid={plan.grid} clues={plan.clues} label="The field"/>
    <div class="part">
      <Briefing plan={plan}/>
      <section class="stack">
        <h2>"Varieties, with {plan.plots_each().with_noun("plot", "plots")} each"</h2>
        <p class="row variety-key">
          for variety in 0..plan.varieties.size { <VarietyName plan={plan} variety={variety}/> }
        </p>
      </section>
    </div>
  </div>
}

pub view Roster(trial: Detail) {
  live no_layout = if trial.summary.stage is :revealed { "No layout" } else { "No layout yet" }

  <div class="halves">
    if trial.code is some(code) { <Invitation code={code}/> }
    <section class="stack">
      <h2>"Who has joined"</h2>
      if trial.trainees.is_empty() {
        <p class="empty">"Nobody yet. Names appear here as they join."</p>
      }
      <ul class="list roster">
        for trainee in trial.trainees {
          <li>
            // A namesake's initials would otherwise end in a bracket.
            <Avatar name={trainee.name.replace("(", "")}/>
            <div>{trainee.name}</div>
            <span class="status" class.success={trainee.has_handed_in}>
              if trainee.has_handed_in { "Handed in" } else { {@no_layout} }
            </span>
          </li>
        }
      </ul>
    </section>
  </div>
}

// This is large enough to put on a projector.
view Invitation(code: Str) {
  fn copy_link() {
    if await Clipboard.write("{window.origin}/join/{code}") {
      toasts.show("The link is copied.", kind: :success)
    } else {
      toasts.show("This browser wouldn't copy it. Give them the code instead.", kind: :error)
    }
  }

  <section class="card stack invitation">
    <h2>"Trainees join with this code"</h2>
    <p class="code">"{code[..code.size / 2]}-{code[code.size / 2..]}"</p>
    <button on.click={await copy_link()}><Icon name={icons.link}/>"Copy a link"</button>
  </section>
}
