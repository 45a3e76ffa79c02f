// What someone sees of their trials.
import unicode
import server/backend { User }
import server/private_rows { Private }
import server/store
import ../share/name_matching { match_key }
import ../share/namesakes
import ../share/plan { Figures, Plan }
import ../share/stage { Stage }
import ../share/work { Entry }
import ./access { Standing }
import ./account
import ./roles { Role }
import ./state { State, Trial, UserName }

pub data Summary {
  key id: Text,
  plan: Plan,
  stage: Stage,
  revision: Int,
  officer: Text,
  standing: Standing,
  trainee_count: Int,
  layout_count: Int,
  has_handed_in: Bool,
}

fn summarize(db: State, user: User, id: Str, trial: Trial) -> Summary {
  Summary {
    id,
    plan: trial.plan,
    stage: trial.stage,
    revision: trial.revision,
    officer: account.name_of(db, trial.officer_id),
    standing: access.standing(db, user, id, trial),
    trainee_count: db.roster.count_under(id),
    layout_count: db.entries.count_under(id),
    has_handed_in: db.entries.has((id, user.id)),
  }
}

// Gives the newest first.
export query list(user: User, db: State) -> List<Summary> {
  claim if succeeds {
    every id: Text {
      may_see(db, user, id) == any summary in result { summary.id == id }
    }
  }

  claim if succeeds {
    every summary in result {
      db.trials.row(summary.id) is some(saved)
        and summary.plan == saved.plan
        and summary.stage == saved.stage
    }
  }

  ids = db.trials.all().reversed().keys()

  // The proofs in secrecy.stet can follow a `map` that reads the tables, but not a `filter_map`.
  summaries = ids.map(id => some(summarize(db, user, id, try access.visible_trial(db, user, id))))
  summaries.filter_map(summary => summary)
}

// `name` has their number, if they need one in this trial. `work` is none if they haven't handed in
// a layout, or it's still hidden.
pub data Trainee { key id: Text, name: Text, is_me: Bool, has_handed_in: Bool, work: Entry? }

// All that someone may see of one trial. It's one query, so a screen's parts always agree.
pub data Detail { summary: Summary, code: Text?, figures: Figures?, trainees: List<Trainee> }

export query get(user: User, db: State, id: Text) -> Detail {
  claim succeeds == may_see(db, user, id)
  claim if succeeds { (result.code is not none) == is_in_charge(db, user, id) }

  // The plan and figures are this trial's, as they were saved.
  claim if succeeds {
    db.trials.row(id) is some(saved)
      and result.summary.plan == saved.plan
      and result.summary.stage == saved.stage
      and if result.figures is some(figures) {
        db.figures.row(id) is some(stored) and stored == Private(stored.owner, figures)
      }
  }

  // The page can't work out a harvest without figures that fit the plan.
  claim if succeeds and db.is_valid() and result.summary.stage is :revealed {
    result.figures is some(figures) and figures.fit(result.summary.plan)
  }

  claim if succeeds {
    every trainee in result.trainees { has_own_work(db, id, trainee) }
  }

  // Everyone who has joined is listed, and from the lock onward, so is whatever they handed in.
  claim if succeeds { lists_the_roster(db, id, result.trainees) }
  claim if succeeds and result.summary.stage is :locked | :revealed {
    every trainee in result.trainees {
      if db.entries.row((id, trainee.id))?.owner == trainee.id { trainee.work is not none }
    }
  }

  // No two trainees are sent under one name. The screens and the spreadsheet have no other.
  claim if succeeds { result.trainees.all_distinct(it => match_key(it.name)) }

  trial = access.trial(db, user, id, :see)
  Detail {
    summary: summarize(db, user, id, trial),
    code: access.code(db, user, id),
    figures: access.figures(db, user, id),
    trainees: trainees_in(db, user, id),
  }
}

// These two follow NOTES.md, and don't ask access.stet, so that a slip there would show.
spec fn is_in_charge(db: State, user: User, id: Text) -> Bool {
  trial = db.trials.row(id) else return false
  (trial.officer_id == user.id and user.role >= Role.officer.rank())
    or (user.role >= Role.admin.rank() and trial.stage is not :draft)
}

spec fn may_see(db: State, user: User, id: Text) -> Bool {
  is_in_charge(db, user, id)
    or (db.trials.row(id) is not none and db.roster.row((id, user.id)) is not none)
}

spec fn lists_the_roster(db: State, id: Str, trainees: [Trainee]) -> Bool {
  every trainee_id: Text {
    (db.roster.row((id, trainee_id)) is not none) == trainees.any(it => it.id == trainee_id)
  }
}

// Nobody is credited with a layout or a reason that they didn't hand in.
spec fn has_own_work(db: State, id: Str, trainee: Trainee) -> Bool {
  work = trainee.work else return true
  db.entries.row((id, trainee.id)) is some(stored)
    and stored.read(private_rows.read_as(trainee.id)) is some(entry)
    and work == entry
}

fn trainees_in(db: State, user: User, id: Str) -> List<Trainee> {
  roll_call(db.roster, db.names, id).map(((trainee_id, name)) => Trainee {
    id: trainee_id,
    name,
    is_me: trainee_id == user.id,
    has_handed_in: db.entries.has((id, trainee_id)),
    work: access.entry(db, user, id, trainee_id),
  })
}

// Gives each trainee's id, and what this trial calls them. It takes just these two tables, so that
// the proofs in secrecy.stet needn't look inside it.
fn roll_call(
  roster: store.Table<(Text, Text), Moment>,
  names: store.Table<Text, UserName>,
  id: Text,
) -> List<(Text, Text)> {
  claim every trainee_id: Text {
    result.any(it => it.0 == trainee_id) == (roster.row((id, trainee_id)) is not none)
  }

  claim result.all_distinct(it => match_key(it.1))

  ids = in_joining_order(roster, id)
  shown = namesakes.numbered(ids.map(it => names.get(it) else ""))
  called = List.filled_by(ids.size, i => (copy ids[i], copy shown[i]))

  // This goes by their own names, so that (9) comes before (10).
  called.sorted_by(it => unicode.name_key(names.get(it.0) else ""))
}

fn in_joining_order(roster: store.Table<(Text, Text), Moment>, id: Text) -> List<Text> {
  claim every trainee_id: Text {
    result.has(trainee_id) == (roster.row((id, trainee_id)) is not none)
  }

  roster.all().under(id).to_list().sorted_by(((_, joined_at)) => joined_at).map(((key, _)) => key.1)
}
