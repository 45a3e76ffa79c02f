// Handing a trial over to a colleague.
import calls { Seen }
import unicode
import server/backend { Tx, User }
import server/private_rows { Private }
import ./access
import ./account
import ./running { Version }
import ./state { database, State, Trial }

pub data Colleague { key id: Text, name: Text, email: Text, is_invited: Bool }

// Those whom its officer may hand this trial to, in the order of their names.
export query colleagues(user: User, id: Text) -> List<Colleague> {
  db = database.state()
  trial = access.trial(db, user, id, :design)
  database.members()
    .list().items
    .filter(member => access.why_not_hand_to(db, id, trial, member) is none)
    .map(member => Colleague {
      id: member.id,
      name: account.name_of(db, member.id),
      email: member.name,
      is_invited: member.invited,
    })
    .sorted_by(it => (unicode.name_key(it.name), copy it.email))
}

export mutation hand_over(user: User, edit db: State, edit tx: Tx, seen: Seen<Version>, to: Text) {
  id = seen.value.id
  trial = access.trial(db, user, id, :design)
  running.check_unchanged(seen, trial)
  colleague = tx.members.get(to) else fail calls.invalid("That account doesn't exist.")
  if access.why_not_hand_to(db, id, trial, colleague) is some(reason) { fail calls.invalid(reason) }

  figures = access.figures(db, user, id) else panic("a trial is saved with its figures")
  db.trials.put(id, Trial {
    ..trial,
    officer_id: to,
    former_officer_ids: trial.former_officer_ids.filter(it => it != to) + [trial.officer_id],
    revision: trial.revision + 1,
  })

  db.figures.put(id, Private(to, figures))
}
