// Handing a trial over to a colleague.
import calls { Seen }
import unicode
import server/backend { Tx, User }
import server/private_rows { Private }
import ./access
import ./account
import ./roles { Role }
import ./running { Version }
import ./state { database, State, Trial }

pub data Colleague { key id: Text, name: Text, email: Text, is_invited: Bool }

// Those whom its officer may hand this trial to, in the order of their names.
export query colleagues(user: User, id: Text) -> List<Colleague> {
  db = database.state()
  trial = access.trial(db, user, id, :design)
  database.members()
    .list().items
    .filter(member => access.why_not_hand_to(db, id, trial, member) is none)
    .map(member => Colleague {
      id: member.id,
      name: account.name_of(db, member.id),
      email: member.name,
      is_invited: member.invited,
    })
    .sorted_by(it => (unicode.name_key(it.name), copy it.email))
}

export mutation hand_over(user: User, edit db: State, edit tx: Tx, seen: Seen<Version>, to: Text) {
  // It's made just when it should be. The proof in `State.rules` needs the second claim.
  claim if (old db).is_valid() {
    succeeds == may_be_made(old db, old tx, user, seen.value, to)
  }

  claim if succeeds and (old db).is_valid() { db.is_valid() }

  // The trial is the colleague's, just as it was, and every screen that showed it is out of date.
  claim if succeeds {
    (old db).trials.row(seen.value.id) is some(was)
      and db.trials.row(seen.value.id) is some(now)
      and now.officer_id == to
      and (now.plan, now.stage, now.code) == (was.plan, was.stage, was.code)
      and now.revision > was.revision
  }

  claim if succeeds {
    (old db).figures.row(seen.value.id) is some(was)
      and db.figures.row(seen.value.id) is some(now)
      and now.read(private_rows.read_as(to)) == was.read(private_rows.read_as(was.owner))
  }

  // Nothing else changes.
  claim db.trials.differs_only_at((old db).trials, seen.value.id)
    and db.figures.differs_only_at((old db).figures, seen.value.id)
    and identical(db.roster, (old db).roster)
    and identical(db.entries, (old db).entries)

  id = seen.value.id
  trial = access.trial(db, user, id, :design)
  running.check_unchanged(seen, trial)
  colleague = tx.members.get(to) else fail calls.invalid("That account doesn't exist.")
  if access.why_not_hand_to(db, id, trial, colleague) is some(reason) { fail calls.invalid(reason) }

  figures = access.figures(db, user, id) else panic("a trial is saved with its figures")
  db.trials.put(id, Trial {
    ..trial,
    officer_id: to,
    former_officer_ids: trial.former_officer_ids.filter(it => it != to) + [trial.officer_id],
    revision: trial.revision + 1,
  })

  db.figures.put(id, Private(to, figures))
}

// This follows NOTES.md, and doesn't ask access.stet, so that a slip there would show.
spec fn may_be_made(db: State, tx: Tx, user: User, seen: Version, to: Text) -> Bool {
  db.trials.row(seen.id) is some(trial)
    and trial.officer_id == user.id
    and user.role >= Role.officer.rank()
    and trial.revision == seen.revision
    and to != user.id
    and tx.members.get(to) is some(colleague)
    and colleague.role >= Role.officer.rank()
    and not colleague.disabled
    and (trial.stage is :revealed or db.roster.row((seen.id, to)) is none)
}
