// The first screen lists the trials that someone runs or has joined.
import icons { Icon }
import router
import ../../share/stage { Stage }
import ../../src/account
import ../../src/taking_part
import ../../src/trials { Summary }
import ./copies { UnsavedCopies }
import ./field_map { FieldMap }
import ./layout { Shell }
import ./words

view HomeScreen() at "/" in Shell {
  live summaries = await Server.trials.list()
  live is_officer = await Server.account.is_staff()

  <main class="flow">
    <header>
      <h1>"Your trials"</h1>
      <TrialCodeForm code="" is_main={not @is_officer}/>
      if @is_officer {
        <a class="button primary" href="/new"><Icon name={icons.plus}/>"New trial"</a>
      }
    </header>
    if @is_officer { <UnsavedCopies listed_ids={@summaries.map(it => it.id)}/> }
    if @summaries.is_empty() {
      <div class="empty">
        <Icon name={icons.sprout}/>
        <h2>"No trials yet"</h2>
        <p>
          if @is_officer {
            "Design a field, hide something in its soil, and see whose layout it fools."
          } else {
            "Your trials officer will give you a code. Enter it above to walk the field."
          }
        </p>
      </div>
    }
    <ul class="tiles">
      for summary in @summaries { <TrialCard summary={summary}/> }
    </ul>
  </main>
}

// An officer can send this address in place of reading out the code.
view JoinScreen(code: Text) at "/join/{code}" in Shell {
  <title>"Join a trial"</title>
  <main class="flow narrow">
    <h1>"Join a trial"</h1>
    <p>"The others in it will see your name, and your layout once all of them are locked."</p>
    <TrialCodeForm code={code} is_main={true}/>
  </main>
}

view TrialCodeForm(code: Str, is_main: Bool) {
  // allow(unchecked-edit): the code comes from a link, and replaces nothing.
  <form
    class="join"
    on.submit={
      id = await Server.taking_part.join(form)
      router.push("/trials/{id}")
    }
  >
    <div>
      <input
        name="code"
        value={code}
        aria-label="Trial code"
        placeholder="Trial code"
        required
        autocomplete="off"
      />
    </div>
    <button class.primary={is_main}>"Join trial"</button>
  </form>
}

view TrialCard(summary: Summary) {
  live plan = summary.plan

  <li class="card trial-card">
    <div class="thumbnail" aria-hidden="true">
      <FieldMap grid={@plan.grid} clues={@plan.clues} label="The field"/>
    </div>
    <h2><a href="/trials/{summary.id}">{@plan.title}</a></h2>
    <p class="muted">{words.plan_in_brief(@plan)}</p>
    <p class="row">
      <span class="badge {tone(summary.stage)}">{words.stage_label(summary.stage)}</span>
      <span class="progress-note">{progress(summary)}</span>
    </p>
  </li>
}

table tone(stage: Stage) -> Literal {
  :draft    => ""
  :open     => "success"
  :locked   => "warning"
  :revealed => "hue-1"
}

fn progress(summary: Summary) -> Text {
  if summary.stage is :draft { return "Only you can see it" }
  if not summary.standing.takes_part { return words.turnout(summary) }
  if summary.has_handed_in { return "Your layout is in" }
  if summary.stage is :open { "Waiting for your layout" } else { "You didn't hand in a layout" }
}
