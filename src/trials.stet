// What someone sees of their trials.
import server/backend { User }
import ../share/plan { Figures, Plan }
import ../share/stage { Stage }
import ./access { Standing }
import ./account
import ./state { State, Trial }

pub data Summary {
  key id: Text,
  plan: Plan,
  stage: Stage,
  revision: Int,
  officer: Text,
  standing: Standing,
  trainee_count: Int,
  layout_count: Int,
  has_handed_in: Bool,
}

fn summarize(db: State, user: User, id: Str, trial: Trial) -> Summary {
  Summary {
    id,
    plan: trial.plan,
    stage: trial.stage,
    revision: trial.revision,
    officer: account.name_of(db, trial.officer_id),
    standing: access.standing(db, user, id, trial),
    trainee_count: db.roster.count_under(id),
    layout_count: db.entries.count_under(id),
    has_handed_in: db.entries.has((id, user.id)),
  }
}

// Gives the newest first.
export query list(user: User, db: State) -> List<Summary> {
  ids = db.trials.all().reversed().keys()
  ids.filter_map(id => summarize(db, user, id, try access.visible_trial(db, user, id)))
}

// All that someone may see of one trial. It's one query, so a screen's parts always agree.
pub data Detail { summary: Summary, figures: Figures? }

export query get(user: User, db: State, id: Text) -> Detail {
  trial = access.trial(db, user, id, :see)
  Detail { summary: summarize(db, user, id, trial), figures: access.figures(db, user, id) }
}
