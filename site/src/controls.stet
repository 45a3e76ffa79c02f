// The buttons with which an officer takes a trial through its stages.
import calls
import icons { Icon }
import router
import widgets/dialog
import ../../share/stage { Stage }
import ../../src/running { Version }
import ../../src/trials { Summary }
import ./words

pub view Controls(summary: Summary) {
  live decision = calls.deciding_on(Version { id: summary.id, revision: summary.revision })

  fn move_to(stage: Stage) {
    if await is_sure(summary, stage) { await Server.running.move_to(@decision.seen, stage) }
  }

  fn delete() {
    if await dialog.confirm(
      "Delete {summary.plan.title}?",
      accept: "Delete it",
      is_destructive: true,
    ) {
      await Server.running.delete(@decision.seen)
      router.replace("/")
    }
  }

  <div class="controls row">
    <p>{advice(summary)}</p>
    if summary.standing.is_its_officer {
      if summary.trainee_count == 0 {
        <button class="ghost" on.click={await delete()}>"Delete"</button>
      }
      if summary.stage is :draft {
        <a class="button" href="/trials/{summary.id}/edit">"Edit"</a>
      } else {
        <a class="button ghost" href="/new?like={summary.id}">"Make a copy"</a>
      }
    }
    match summary.stage {
      :draft => <button class="primary" on.click={await move_to(:open)}>
        <Icon name={icons.door_open}/>"Open to trainees"
      </button>
      :open => <button class="primary" on.click={await move_to(:locked)}>
        <Icon name={icons.lock}/>"Lock the layouts"
      </button>
      :locked => {
        <button on.click={await move_to(:open)}>"Reopen"</button>
        <button class="primary" on.click={await move_to(:revealed)}>
          <Icon name={icons.wheat}/>"Reveal the harvest"
        </button>
      }
      :revealed => {}
    }
  </div>
}

fn advice(summary: Summary) -> Text {
  match summary.stage {
    :draft => "Only you can see this draft. Look it over before you open it."
    :open => "{words.turnout(summary)}. Lock the layouts when time is up."
    :locked => "Everyone can see the layouts now. Ask which they'd trust, and then reveal."
    :revealed => "Everyone in this trial can see its figures and results."
  }
}

fn is_sure(summary: Summary, next: Stage) -> Bool {
  missing = summary.trainee_count - summary.layout_count
  match (summary.stage, next) {
    (:draft, _) => await dialog.confirm(
      "Open this trial?",
      detail: "Its field, varieties and figures can't be changed afterward.",
      accept: "Open it",
    )
    (_, :locked) if missing > 0 => await dialog.confirm(
      "Lock the layouts?",
      detail: "{missing.with_noun("trainee has", "trainees have")} yet to hand one in.",
      accept: "Lock anyway",
    )
    (_, :revealed) => await dialog.confirm(
      "Reveal the harvest?",
      detail: "Everyone will see the figures, so the trial can't be reopened.",
      accept: "Reveal it",
    )
    else => true
  }
}
