// Moving a trial from one stage to the next, and deleting one.
import calls { Seen }
import server/backend { User }
import ../share/stage { Stage }
import ./access
import ./state { State, Trial }

// A trial as someone saw it when they decided. A layout that arrives meanwhile doesn't change this.
pub data Version { id: Text, revision: Int }

const changed = "This trial has changed since you saw it. Take another look first."

pub fn check_unchanged(seen: Seen<Version>, trial: Trial) {
  seen.check_unchanged(Version { id: seen.value.id, revision: trial.revision }, message: changed)
}

export mutation move_to(user: User, edit db: State, seen: Seen<Version>, stage: Stage) {
  // The rules would let Reopen reveal a trial, or reveal a different one.
  claim if succeeds {
    db.trials.row(seen.value.id)?.stage == stage
      and db.trials.differs_only_at((old db).trials, seen.value.id)
  }

  id = seen.value.id
  trial = access.trial(db, user, id, :run)
  check_unchanged(seen, trial)
  if not trial.stage.leads_to(stage) { fail calls.invalid(why_not(trial.stage, stage)) }
  db.trials.put(id, Trial { ..trial, stage, revision: trial.revision + 1 })
}

table why_not(from: Stage, to: Stage) -> Str {
  :revealed | _         => "The harvest has been revealed, so this trial is over."
  _         | :draft    => "A trial can't go back to being a draft."
  _         | :open     => "This trial is already open."
  _         | :locked   => "Only an open trial can be locked."
  _         | :revealed => "Lock the layouts before you reveal the harvest."
}

export mutation delete(user: User, edit db: State, seen: Seen<Version>) {
  claim if succeeds {
    db.trials.row(seen.value.id) is none
      and db.trials.differs_only_at((old db).trials, seen.value.id)
  }

  id = seen.value.id
  trial = access.trial(db, user, id, :design)
  check_unchanged(seen, trial)
  if db.roster.count_under(id) > 0 {
    fail calls.invalid("Someone has joined this trial, so it can't be deleted.")
  }

  db.trials.remove(id)
  db.figures.remove(id)
}
