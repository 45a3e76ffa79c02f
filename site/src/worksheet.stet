// The sowing that a trainee's editor shows, with the steps that Undo can take back.
import storage
import extra/undo
import ../../share/plan { Plan }
import ../../share/work { Entry }
import ./sowing { Sowing }

pub type Step = back | forward

// `id` is the trial's.
pub helper worksheet(id: Text, plan: Plan, handed_in: Entry?) {
  var history = undo.History<Sowing>.new()

  // Work that hasn't been handed in stays on the device, so that it outlasts a reload.
  live unsent = storage.slot<Sowing?>("sowing {id}", none, on.outside_change: @history.clear())

  pub live saved = handed_in.map(it => Sowing.from_entry(it))
  pub live sowing = @unsent.value else @saved else Sowing.bare(plan)
  pub live is_handed_in = @saved == @sowing
  pub live can_undo = @history.can_undo()
  pub live can_redo = @history.can_redo()

  // Takes the plots and the blocks from `source`. Reasoning is no part of a step, so it stays.
  pub fn lay_out(source: Sowing, is_new_step: Bool = true) {
    next = Sowing { ..source, reasoning: @sowing.reasoning }
    if next == @sowing { return }
    if is_new_step { @history.record(@sowing) }
    @unsent.set(next)
  }

  pub fn retrace(step: Step) {
    var next = copy @sowing
    has_moved = if step is :back { @history.undo(edit next) } else { @history.redo(edit next) }
    if has_moved { lay_out(next, is_new_step: false) }
  }

  pub fn set_reasoning(reasoning: Text) { @unsent.set(Sowing { ..@sowing, reasoning }) }

  // The sheet then shows what was handed in.
  pub fn forget_unsent() { @unsent.set(none) }
}
