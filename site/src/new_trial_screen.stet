// Where an officer designs a trial, from nothing or from a copy of one of hers.
import router
import ../../src/designs
import ./copy_form { CopyForm }
import ./curtain { NoQuoting }
import ./layout { Shell }
import ./new_trial_form { NewTrialForm }

// `like` is the id of the trial to copy.
view NewTrialScreen(like: Text? = none) at "/new" in Shell {
  live start = await Server.designs.starting_point(like)

  <title>"New trial"</title>
  <main class="flow">
    match @start {
      :blank => <NewTrialForm on.leave={router.push(value)}/>
      :copy_of(id, original) => <CopyForm id={id} saved={original} key={id}/>
    }
  </main>
  <NoQuoting/>
}
