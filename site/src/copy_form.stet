// The form for a new trial, when it starts as a copy of another.
import calls
import router
import ../../share/design { Design }
import ../../share/refusals
import ../../src/designs { Original }
import ./copies
import ./curtain { Curtain }
import ./new_trial_form { NewTrialForm }

// `saved` is none once the trial has been deleted.
pub view CopyForm(id: Text, saved: Original?) {
  // Deleting the trial mustn't lift the curtain, and forgetting the original mustn't take the form.
  live stage = calls.keep_previous(saved?.stage)
  live original =
    calls.keep_previous(if saved is none { copies.original(id) } else { saved?.design })

  if @original.value is none and not copies.has_changes(id) {
    <h1>{refusals.no_such_trial}</h1>
    <a href="/">"Go to your trials"</a>
  } else {
    <Curtain stage={@stage.value else :draft}>
      <BegunCopy id={id} original={@original.value}/>
    </Curtain>
  }
}

// A copy begins when this is shown, so nothing is kept while the curtain is down. `original` is
// none if only her changes are left.
view BegunCopy(id: Text, original: Design?) {
  task keep_original {
    restart on original

    if original is some(design) { copies.keep_original(id, design) }
  }

  <NewTrialForm
    start={original}
    like={id}
    on.leave={
      copies.forget_original(id)
      router.push(value)
    }
  >
    <p class="alert warning">
      "This is a copy. If your trainees have seen the original's figures, change them."
    </p>
  </NewTrialForm>
}
