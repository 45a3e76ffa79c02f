// An officer's work on a trial's design.
import calls { Edit }
import server/backend { After, Tx, User }
import server/private_rows { Private }
import ../share/design { Design }
import ../share/stage { Stage }
import ./access
import ./codes
import ./roles { Role }
import ./state { State, Trial }

// What the form for editing a draft starts from, or none once the trial has been opened. That isn't
// a refusal, since a page goes on showing the last result of a query that's refused.
export query get(user: User, db: State, id: Text) -> Design? {
  claim if succeeds { is_its_officer(db, user, id) }
  claim if succeeds { (result is not none) == (db.trials.row(id)?.stage == :draft) }

  if access.trial(db, user, id, :design).stage is not :draft { return none }
  saved_design(db, user, id)
}

// A trial to copy. Its stage tells the page whether a group is still working on these figures.
pub data Original { design: Design, stage: Stage }

// `original` is none if the trial has been deleted, or is one that she isn't meant to know of.
// That isn't a refusal, which would take an unsaved copy's form away.
pub type StartingPoint = blank | copy_of(id: Text, original: Original?)

// What the form for a new trial starts from. `like` is the id of a trial to copy.
export query starting_point(user: User, db: State, like: Text?) -> StartingPoint {
  claim if succeeds {
    if result is :copy_of(id, _) { like == id } else { like is none }
  }

  claim if succeeds and result is :copy_of(id, some(original)) {
    is_its_officer(db, user, id) and db.trials.row(id)?.stage == original.stage
  }

  // Without an original, the page goes on with an unsaved copy. So an officer is never told that a
  // trial has gone while it's hers, or while a colleague has it from her.
  claim if succeeds and result is :copy_of(id, none) and db.trials.row(id) is some(trial) {
    trial.officer_id != user.id and not trial.former_officer_ids.has(user.id)
  }

  // An officer is never refused because the trial has been deleted.
  claim if user.role >= Role.officer.rank() and like is some(id) and db.trials.row(id) is none {
    succeeds
  }

  access.check_may_design(user)
  id = like else return :blank
  access.check_not_handed_over(db, user, id)
  trial = access.visible_trial(db, user, id) else return :copy_of(id, none)
  :copy_of(id, Original { design: saved_design(db, user, id), stage: trial.stage })
}

// This doesn't ask access.stet, so that a slip there would show.
spec fn is_its_officer(db: State, user: User, id: Text) -> Bool {
  db.trials.row(id)?.officer_id == user.id and user.role >= Role.officer.rank()
}

fn saved_design(db: State, user: User, id: Str) -> Design {
  trial = access.trial(db, user, id, :design)
  Design(trial.plan, access.figures(db, user, id) else panic("a trial is saved with its figures"))
}

// Saves a new draft, and returns its id. Drawing a code needs a port, which a transaction can't
// use, so NewTrial's `save` is the transaction. `like` is the trial that its form started from.
export mutation create(_user: User, design: Design, like: Text? = none) -> After<NewTrial, Text> {
  After(NewTrial { design, like, code: codes.draw() })
}

data NewTrial { design: Design, like: Text?, code: Text }

NewTrial is backend.Change {
  fn save(self, user: User, edit db: State, edit tx: Tx) -> Text {
    claim if succeeds { is_saved(db, result, @design) }

    // She can't copy a trial that she has handed over.
    claim if succeeds
        and @like is some(original_id)
        and (old db).trials.row(original_id) is some(original) {
      original.officer_id == user.id or not original.former_officer_ids.has(user.id)
    }

    // The proof in `State.rules` needs this, here and in `update`.
    claim if succeeds and (old db).is_valid() { db.is_valid() }

    access.check_may_design(user)
    if @like is some(original_id) { access.check_not_handed_over(db, user, original_id) }
    (plan, figures) = @design.split()
    id = tx.new_id()
    db.trials.insert(id, Trial { officer_id: user.id, code: @code, plan })
    db.figures.insert(id, Private(user.id, figures))
    id
  }
}

export mutation update(user: User, edit db: State, id: Text, change: Edit<Design>) -> Design {
  claim if succeeds { is_saved(db, id, result) }
  claim if succeeds and (old db).is_valid() { db.is_valid() }

  trial = access.trial(db, user, id, :design)
  if trial.stage is not :draft {
    fail calls.invalid("This trial has been opened, so its design can't change.")
  }

  design = change.over(saved_design(db, user, id))
  (plan, figures) = design.split()
  db.trials.put(id, Trial { ..trial, plan, revision: trial.revision + 1 })
  db.figures.put(id, Private(user.id, figures))
  design
}

// The trial's plan and figures are the two halves of this design.
spec fn is_saved(db: State, id: Text, design: Design) -> Bool {
  design.split() returns (plan, figures)
    and db.trials.row(id) is some(trial)
    and trial.plan == plan
    and db.figures.row(id) == Private(trial.officer_id, figures)
}
