// A proof that hidden figures make no difference to a reply. It asks the three queries that read
// figures, changes some, and asks again. Nothing calls it.
import server/backend { User }
import server/private_rows { Private }
import ../share/plan { Figures }
import ./designs
import ./state { State }
import ./trials

// A refusal could give a secret away too.
type Outcome<T, E> = replied(T) | refused(E)

fn outcome<T, E>(ask: fn() -> T fails E) -> Outcome<T, E> {
  :replied(ask() catch refusal { return :refused(refusal) })
}

// Until a trial is revealed, nobody but its officer can tell its figures from any others.
pub fn figures_stay_hidden(
  edit db: State,
  user: User,
  asked_id: Text,
  id: Text,
  other: Private<Figures>,
) -> ProofOnly<Bool> fails nothing {
  claim result

  trial = db.trials.get(id) else return proof_only(true)
  if trial.officer_id == user.id or trial.stage is :revealed { return proof_only(true) }

  before = (
    outcome(() => trials.get(user, db, asked_id)),
    outcome(() => designs.get(user, db, asked_id)),
    outcome(() => designs.starting_point(user, db, asked_id)),
  )
  db.figures.put(id, other)
  after = (
    outcome(() => trials.get(user, db, asked_id)),
    outcome(() => designs.get(user, db, asked_id)),
    outcome(() => designs.starting_point(user, db, asked_id)),
  )
  proof_only(identical(before, after))
}
