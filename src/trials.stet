// The list of someone's trials.
import server/backend { User }
import ../share/stage { Stage }
import ./access
import ./state { State }

pub data Summary { key id: Text, stage: Stage }

export query list(user: User, db: State) -> List<Summary> {
  access.trial_ids(db, user).filter_map(id => Summary { id, stage: (try db.trials.get(id)).stage })
}
