// An officer's screen is often on a projector, where one stray click would spoil the exercise.
import drafts
import icons { Icon }
import ../../share/stage { Stage }

// Put this around anything that shows a trial's figures. `stage` is that trial's.
pub view Curtain(stage: Stage, children: view()) {
  var is_lifted = false

  if stage is :open | :locked and not @is_lifted {
    <div class="empty">
      <Icon name={icons.eye_off}/>
      <h2>"This gives away the hidden figures"</h2>
      <p>"Make sure that your trainees can't see your screen."</p>
      <button on.click={@is_lifted = true}>"Show me"</button>
    </div>
  } else {
    children()
  }
}

// When new data takes a form away, Stet quotes its unsaved text in a notice, figures and all. It
// doesn't if the page has this list to put that text in.
pub view NoQuoting() { <div hidden><drafts.UnsavedDrafts/></div> }
