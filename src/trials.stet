// What someone sees of their trials.
import unicode
import server/backend { User }
import ../share/layout { Layout }
import ../share/plan { Figures, Note, Plan }
import ../share/stage { Stage }
import ./access { Standing }
import ./account
import ./state { State, Trial }

pub data Summary {
  key id: Text,
  plan: Plan,
  stage: Stage,
  revision: Int,
  officer: Text,
  standing: Standing,
  trainee_count: Int,
  layout_count: Int,
  has_handed_in: Bool,
}

fn summarize(db: State, user: User, id: Str, trial: Trial) -> Summary {
  Summary {
    id,
    plan: trial.plan,
    stage: trial.stage,
    revision: trial.revision,
    officer: account.name_of(db, trial.officer_id),
    standing: access.standing(db, user, id, trial),
    trainee_count: db.roster.count_under(id),
    layout_count: db.entries.count_under(id),
    has_handed_in: db.entries.has((id, user.id)),
  }
}

// Gives the newest first.
export query list(user: User, db: State) -> List<Summary> {
  ids = db.trials.all().reversed().keys()

  // The proofs in secrecy.stet can follow a `map` that reads the tables, but not a `filter_map`.
  summaries = ids.map(id => some(summarize(db, user, id, try access.visible_trial(db, user, id))))
  summaries.filter_map(summary => summary)
}

pub data Work { layout: Layout, reasoning: Note }

// `work` is none if they haven't handed in a layout, or it's still hidden.
pub data Trainee { key id: Text, name: Text, is_me: Bool, has_handed_in: Bool, work: Work? }

// All that someone may see of one trial. It's one query, so a screen's parts always agree.
pub data Detail { summary: Summary, code: Text?, figures: Figures?, trainees: List<Trainee> }

export query get(user: User, db: State, id: Text) -> Detail {
  // The page can't work out a harvest without figures that fit the plan.
  claim if succeeds and db.is_valid() and result.summary.stage is :revealed {
    result.figures is some(figures) and figures.fit(result.summary.plan)
  }

  trial = access.trial(db, user, id, :see)
  Detail {
    summary: summarize(db, user, id, trial),
    code: access.code(db, user, id),
    figures: access.figures(db, user, id),
    trainees: trainees_in(db, user, id),
  }
}

fn trainees_in(db: State, user: User, id: Str) -> List<Trainee> {
  trainees = db.roster.all().under(id).keys().map(((_, trainee_id)) => Trainee {
    id: trainee_id,
    name: account.name_of(db, trainee_id),
    is_me: trainee_id == user.id,
    has_handed_in: db.entries.has((id, trainee_id)),
    work: access.entry(db, user, id, trainee_id)
      .map(it => Work { layout: it.layout, reasoning: it.reasoning }),
  })

  trainees.sorted_by(it => unicode.name_key(it.name))
}
