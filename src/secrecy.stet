// Proofs that hidden figures and layouts make no difference to a reply. Each makes some calls,
// changes a secret, and makes them again. Nothing runs them.
//
// They don't ask access.stet what's hidden, or a slip there would change the rule along with the
// code. main.stet claims that no other export looks inside a secret.
import calls { CallError, Edit, Seen }
import error
import server/backend { Tx, User }
import server/private_rows { Private }
import ../share/design { Design }
import ../share/plan { Figures }
import ../share/work { Entry, Offer }
import ./designs { StartingPoint }
import ./handover
import ./running { Version }
import ./state { State }
import ./taking_part
import ./trials { Detail, Summary }

// A refusal could give a secret away too.
type Answer<T> = replied(T) | refused(CallError) | failed(error.Error)

fn answer<T>(ask: fn() -> T fails CallError | error.Error) -> Answer<T> {
  :replied(ask() catch failure {
    return match failure {
      CallError(refusal) => :refused(refusal)
      error.Error(cause) => :failed(cause)
    }
  })
}

data Replies {
  list: Answer<List<Summary>>,
  trial: Answer<Detail>,
  design: Answer<Design?>,
  starting_point: Answer<StartingPoint>,
  blank_starting_point: Answer<StartingPoint>,
}

// What `user` gets from every query about trials.
fn replies(db: State, user: User, asked_id: Text) -> Replies {
  Replies {
    list: answer(() => trials.list(user, db)),
    trial: answer(() => trials.get(user, db, asked_id)),
    design: answer(() => designs.get(user, db, asked_id)),
    starting_point: answer(() => designs.starting_point(user, db, asked_id)),
    blank_starting_point: answer(() => designs.starting_point(user, db, none)),
  }
}

// Until a trial is revealed, nobody but its officer can tell its figures from any others.
pub fn figures_stay_hidden(
  edit db: State,
  user: User,
  asked_id: Text,
  id: Text,
  other: Private<Figures>,
) -> ProofOnly<Bool> fails nothing {
  claim result

  trial = db.trials.get(id) else return proof_only(true)
  if trial.officer_id == user.id or trial.stage is :revealed { return proof_only(true) }

  before = replies(db, user, asked_id)
  db.figures.put(id, other)
  after = replies(db, user, asked_id)
  proof_only(identical(before, after))
}

// Nor can they tell by saving a design, though a refusal may quote the one that it would replace.
pub fn saving_shows_no_figures(
  edit db: State,
  user: User,
  asked_id: Text,
  change: Edit<Design>,
  id: Text,
  other: Private<Figures>,
) -> ProofOnly<Bool> fails nothing {
  claim result

  trial = db.trials.get(id) else return proof_only(true)
  if trial.officer_id == user.id { return proof_only(true) }

  before = answer(() => try_saving(copy db, user, asked_id, change))
  db.figures.put(id, other)
  after = answer(() => try_saving(copy db, user, asked_id, change))
  proof_only(identical(before, after))
}

// Gives the reply, and the figures that would be saved.
fn try_saving(
  take db: State,
  user: User,
  id: Text,
  change: Edit<Design>,
) -> (Design, Private<Figures>?) {
  // allow(lost-edit): this is a dry run.
  reply = designs.update(user, edit db, id, change)
  (reply, db.figures.get(id))
}

// Nor by handing a trial over, which reads its figures in order to give them to the colleague.
pub fn handing_over_shows_no_figures(
  edit db: State,
  tx: Tx,
  user: User,
  seen: Seen<Version>,
  to: Text,
  id: Text,
  other: Private<Figures>,
) -> ProofOnly<Bool> fails nothing {
  claim result

  trial = db.trials.get(id) else return proof_only(true)
  if trial.officer_id == user.id { return proof_only(true) }

  before = answer(() => try_handing_over(copy db, copy tx, user, seen, to))
  db.figures.put(id, other)
  after = answer(() => try_handing_over(copy db, copy tx, user, seen, to))
  prove if seen.value.id == id { identical(before, after) }
  prove (before is :replied(_)) == (after is :replied(_))
  proof_only(identical(before, after))
}

// Gives the figures that the colleague would get.
fn try_handing_over(
  take db: State,
  take tx: Tx,
  user: User,
  seen: Seen<Version>,
  to: Text,
) -> Private<Figures>? {
  // allow(lost-edit): this is a dry run.
  handover.hand_over(user, edit db, edit tx, seen, to)
  db.figures.get(seen.value.id)
}

// While a trial is open, nobody but its author can tell a layout, or the reasoning that came with
// it, from any other. They're meant to know that one was handed in.
pub fn layouts_stay_hidden(
  edit db: State,
  user: User,
  asked_id: Text,
  id: Text,
  author_id: Text,
  other: Private<Entry>,
) -> ProofOnly<Bool> fails nothing {
  claim result

  if author_id == user.id or not db.entries.has((id, author_id)) { return proof_only(true) }
  if db.trials.get(id) is some(trial) and trial.stage is :locked | :revealed {
    return proof_only(true)
  }

  before = replies(db, user, asked_id)
  db.entries.put((id, author_id), other)
  after = replies(db, user, asked_id)
  proof_only(identical(before, after))
}

// Nor can they tell by handing in a guess, as they could if a repeated layout were refused.
pub fn handing_in_shows_no_layout(
  edit db: State,
  user: User,
  asked_id: Text,
  replacing: Seen<Offer?>,
  offer: Offer,
  id: Text,
  author_id: Text,
  other: Private<Entry>,
) -> ProofOnly<Bool> fails nothing {
  claim result

  if author_id == user.id or not db.entries.has((id, author_id)) { return proof_only(true) }

  before = answer(() => try_handing_in(copy db, user, asked_id, replacing, offer))
  db.entries.put((id, author_id), other)
  after = answer(() => try_handing_in(copy db, user, asked_id, replacing, offer))
  proof_only(identical(before, after))
}

// Gives the entry that would be saved as theirs.
fn try_handing_in(
  take db: State,
  user: User,
  id: Text,
  replacing: Seen<Offer?>,
  offer: Offer,
) -> Private<Entry>? {
  // allow(lost-edit): this is a dry run.
  taking_part.hand_in(user, edit db, id, replacing, offer)
  db.entries.get((id, user.id))
}
