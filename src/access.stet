// Who may see and do what. Queries and mutations get their rows from these functions, and don't
// test the user themselves.
import server/backend { User }
import ./state { State }

// The ids of the trials that `user` may see, newest first.
pub fn trial_ids(db: State, user: User) -> List<Text> {
  db.trials.all().reversed().keys().filter(id => db.trials.get(id)?.officer_id == user.id)
}
