// The buttons with which an officer takes a trial through its stages, or hands it over.
import calls
import icons { Icon }
import router
import widgets/dialog
import widgets/toasts
import ../../share/stage { Stage }
import ../../src/handover { Colleague }
import ../../src/running { Version }
import ../../src/trials { Summary }
import ./colleague_picker { ColleaguePicker }
import ./words

pub view Controls(summary: Summary) {
  live decision = calls.deciding_on(Version { id: summary.id, revision: summary.revision })

  // It's none unless she's choosing. It isn't kept up to date, so no row moves as she picks it.
  var colleagues: List<Colleague>? = none

  fn move_to(stage: Stage) {
    if await is_sure(summary, stage) { await Server.running.move_to(@decision.seen, stage) }
  }

  fn delete() {
    if await dialog.confirm(
      "Delete {summary.plan.title}?",
      accept: "Delete it",
      is_destructive: true,
    ) {
      await Server.running.delete(@decision.seen)
      router.replace("/")
    }
  }

  action hand_over(to: Colleague) {
    skip if running

    if await dialog.confirm(
      "Hand this trial over to {to.name}?",
      detail: "It goes to {to.email} at once, and you can't take it back yourself.",
      accept: "Hand it over",
    ) {
      // Any sooner, and Stet would quote what she had searched for, as if it were unsaved work.
      @colleagues = none
      await Server.handover.hand_over(@decision.seen, to.id)
      toasts.show("The trial has been handed over.", kind: :success)
      router.replace("/")
    }
  }

  <div class="controls row">
    <p>{advice(summary)}</p>
    if summary.standing.is_its_officer {
      if summary.trainee_count == 0 {
        <button class="ghost" on.click={await delete()}>"Delete"</button>
      }
      <button class="ghost" on.click={@colleagues = await Server.handover.colleagues(summary.id)}>
        "Hand over"
      </button>
      <a class="button ghost" href="/new?like={summary.id}">"Make a copy"</a>
      if summary.stage is :draft {
        <a class="button" href="/trials/{summary.id}/edit">"Edit"</a>
      }
    }
    match summary.stage {
      :draft => <button class="primary" on.click={await move_to(:open)}>
        <Icon name={icons.door_open}/>"Open to trainees"
      </button>
      :open => <button class="primary" on.click={await move_to(:locked)}>
        <Icon name={icons.lock}/>"Lock the layouts"
      </button>
      :locked => {
        <button on.click={await move_to(:open)}>"Reopen"</button>
        <button class="primary" on.click={await move_to(:revealed)}>
          <Icon name={icons.wheat}/>"Reveal the harvest"
        </button>
      }
      :revealed => {}
    }
  </div>
  if @colleagues is some(offered) {
    <ColleaguePicker
      colleagues={offered}
      stage={summary.stage}
      on.pick={hand_over(value)}
      on.close={@colleagues = none}
    />
  }
}

fn advice(summary: Summary) -> Text {
  match summary.stage {
    :draft => "Only you can see this draft. Look it over before you open it."
    :open => "{words.turnout(summary)}. Lock the layouts when time is up."
    :locked => "Everyone can see the layouts now. Ask which they'd trust, and then reveal."
    :revealed => "Everyone in this trial can see its figures and results."
  }
}

fn is_sure(summary: Summary, next: Stage) -> Bool {
  missing = summary.trainee_count - summary.layout_count
  match (summary.stage, next) {
    (:draft, _) => await dialog.confirm(
      "Open this trial?",
      detail: "Its field, varieties and figures can't be changed afterward.",
      accept: "Open it",
    )
    (_, :locked) if missing > 0 => await dialog.confirm(
      "Lock the layouts?",
      detail: "{missing.with_noun("trainee has", "trainees have")} yet to hand one in.",
      accept: "Lock anyway",
    )
    (_, :revealed) => await dialog.confirm(
      "Reveal the harvest?",
      detail: "Everyone will see the figures, so the trial can't be reopened.",
      accept: "Reveal it",
    )
    else => true
  }
}
