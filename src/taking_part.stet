// What a trainee does: joining a trial, and handing in a layout.
import calls { Seen }
import server/backend { Tx, User }
import server/private_rows { Private }
import ../share/blocks { as_marks }
import ../share/layout
import ../share/work { Offer }
import ./access
import ./codes
import ./state { State }

// Returns the trial's id. Joining twice does no harm.
export mutation join(user: User, edit db: State, edit tx: Tx, code: Text) -> Text {
  // Nobody gets into a trial without its code.
  claim if succeeds {
    db.trials.row(result)?.code == codes.tidy(code)
      and db.roster.row((result, user.id)) is not none
      and db.roster.differs_only_at((old db).roster, (result, user.id))
  }

  id = access.trial_to_join(db, user, codes.tidy(code))
  if not db.roster.has((id, user.id)) {
    db.roster.insert((id, user.id), joining_time(db, id, tx.now))
  }

  id
}

// Namesakes are numbered in the order of these times. So each has to be later than the last, even
// if two join within a millisecond, or the clock has been set back.
fn joining_time(db: State, id: Text, now: Moment) -> Moment {
  latest = db.roster.all().under(id).values().max() else return now
  max(now, latest + 1ms)
}

// `replacing` is what their screen showed as handed in, so that an old tab can't undo newer work.
export mutation hand_in(
  user: User,
  edit db: State,
  id: Text,
  replacing: Seen<Offer?>,
  offer: Offer,
) {
  // It's saved just as it was offered.
  claim if succeeds {
    db.entries.row((id, user.id)) is some(stored)
      and stored.read(private_rows.read_as(user.id)) is some(entry)
      and entry.layout.plots == offer.plots
      and entry.reasoning == offer.reasoning
      and if blocks.has_any(offer.marks) {
        as_marks(entry.blocks) == offer.marks
      } else {
        entry.blocks.is_empty()
      }
  }

  // An acceptable layout that's in time is only refused if their screen was out of date.
  claim if is_acceptable(old db, user, id, offer) and is_up_to_date(old db, user, id, replacing) {
    succeeds
  }

  trial = access.trial(db, user, id, :hand_in)
  if trial.stage is not :open {
    fail calls.invalid("The layouts have been locked, so this one came too late.")
  }

  replacing.check_unchanged(
    access.entry(db, user, id, user.id).map(it => it.as_offer()),
    message: "You've just handed in another layout from somewhere else. Press again to replace it.",
  )
  db.entries.put((id, user.id), Private(user.id, offer.accept(trial.plan)))
}

// These two don't use Offer.accept or Entry.as_offer, so that a slip there would show.
spec fn is_acceptable(db: State, user: User, id: Text, offer: Offer) -> Bool {
  db.trials.row(id) is some(trial)
    and trial.stage is :open
    and db.roster.row((id, user.id)) is not none
    and layout.accept(trial.plan, offer.plots) returns accepted
    and blocks.accept(trial.plan, accepted.as_sown(), offer.marks) returns _
}

spec fn is_up_to_date(db: State, user: User, id: Text, replacing: Seen<Offer?>) -> Bool {
  stored = db.entries.row((id, user.id)) else return replacing.value is none
  stored.read(private_rows.read_as(user.id)) is some(entry)
    and replacing.value == Offer {
      plots: entry.layout.plots,
      reasoning: entry.reasoning,
      marks: as_marks(entry.blocks),
    }
}
