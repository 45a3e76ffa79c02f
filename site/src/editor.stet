// Where a trainee lays out the field, and hands the layout in.
import calls
import icons { Icon }
import storage
import extra/undo
import widgets/dialog
import widgets/shortcuts { Command }
import ../../share/blocks { as_marks }
import ../../share/plan { Note, Plan, Variety }
import ../../src/taking_part { Offer }
import ../../src/trials { Work }
import ./field_map { Briefing, Stake }
import ./sowing { Sowing }
import ./sowing_field { SowingField, Stroke }
import ./suggestions

type Step = back | forward

const commands = [
  Command { id: Step.back, label: "Undo", keys: "mod+z" },
  Command { id: Step.forward, label: "Redo", keys: "mod+shift+z" },
]

pub view Editor(id: Text, plan: Plan, handed_in: Work?) {
  var brush: Variety? = 0
  var history = undo.History<List<Variety?>>.new()
  var listener = shortcuts.Listener()

  // Work that hasn't been handed in stays on the device, so that it outlasts a reload.
  live unsent = storage.slot<Sowing?>("sowing {id}", none, on.outside_change: @history.clear())
  live saved = handed_in.map(it => Sowing {
    plots: it.layout.plots.map(sown => some(sown)),
    reasoning: it.reasoning,
  })

  live sowing = @unsent.value else @saved else Sowing.bare(plan)
  live is_handed_in = @saved == @sowing
  live decision = calls.deciding_on(handed_in.map(it => Offer {
    plots: it.layout.plots,
    marks: as_marks(it.blocks),
    reasoning: it.reasoning,
  }))

  fn replace_plots(plots: List<Variety?>, is_new_step: Bool = true) {
    if plots == @sowing.plots { return }
    if is_new_step { @history.record(@sowing.plots) }
    @unsent.set(Sowing { ..@sowing, plots })
  }

  fn sow(stroke: Stroke) {
    var plots = copy @sowing.plots
    plots[stroke.plot] = stroke.variety
    replace_plots(plots, is_new_step: not stroke.continues)
  }

  fn draw_lots() {
    var rng = suggestions.new_rng()
    replace_plots(@sowing.filled_at_random(plan, edit rng))
  }

  fn retrace(step: Step) {
    var plots = copy @sowing.plots
    has_moved = if step is :back { @history.undo(edit plots) } else { @history.redo(edit plots) }
    if has_moved { replace_plots(plots, is_new_step: false) }
  }

  // Undo brings the plots back, but not the reasoning.
  fn go_back_to(earlier: Sowing) {
    if @sowing.reasoning != earlier.reasoning {
      is_sure = await dialog.confirm("Drop your new reasoning?", accept: "Drop it")
      if not is_sure { return }
    }

    replace_plots(earlier.plots)
    @unsent.set(none)
  }

  fn hand_in() {
    sent = copy @sowing
    reasoning =
      Note.of(sent.reasoning) else fail calls.invalid("Keep your reasoning to 600 characters.")
    await Server.taking_part.hand_in(id, @decision.seen, Offer {
      plots: sent.plots.filter_map(it => it),
      reasoning,
    })

    if @sowing == sent { @unsent.set(none) }
  }

  <div
    class="workbench"
    on.keydown={if @listener.press(event, commands) is some(step) { retrace(step) }}
  >
    <div class="stack">
      <SeedTray plan={plan} sowing={@sowing} brush={edit @brush}/>
      <SowingField plan={plan} plots={@sowing.plots} brush={@brush} on.sow={sow(value)}/>
      <div class="row tools">
        <button class="ghost" disabled={not @history.can_undo()} on.click={retrace(:back)}>
          <Icon name={icons.undo_2}/>"Undo"
        </button>
        <button class="ghost" disabled={not @history.can_redo()} on.click={retrace(:forward)}>
          <Icon name={icons.redo_2}/>"Redo"
        </button>
        <button class="ghost" disabled={not @sowing.plots.has(none)} on.click={draw_lots()}>
          <Icon name={icons.dices}/>"Draw lots for the rest"
        </button>
        <button class="ghost" on.click={replace_plots(Sowing.bare(plan).plots)}>
          <Icon name={icons.rotate_ccw}/>"Start again"
        </button>
      </div>
    </div>
    <div class="part">
      <Briefing plan={plan}/>
      <section class="card stack">
        <label>
          "Why this layout? (optional)"
          <textarea
            maxlength="600"
            value={@sowing.reasoning}
            on.input={@unsent.set(Sowing { ..@sowing, reasoning: value })}
          ></textarea>
        </label>
        <p role="status" class="readiness" class.success={@is_handed_in}>
          {@sowing.to_do(plan) else readiness(@is_handed_in, has_earlier: handed_in is not none)}
        </p>
        <div class="row">
          <button
            class="primary"
            disabled={@is_handed_in or @sowing.to_do(plan) is not none}
            on.click={await hand_in()}
          >
            "Hand in"
          </button>
          if @saved is some(earlier) and not @is_handed_in {
            <button class="ghost" on.click={await go_back_to(earlier)}>
              "Back to what I handed in"
            </button>
          }
        </div>
      </section>
    </div>
  </div>
}

table readiness(is_handed_in: Bool, has_earlier: Bool) -> Text {
  true  | _     => "Handed in. You can change it until the layouts are locked."
  false | true  => "These changes don't count until you hand them in."
  false | false => "Every variety has its share. It's ready to hand in."
}

// The varieties to choose from, each with how much of its share has been sown.
view SeedTray(plan: Plan, sowing: Sowing, edit brush: Variety?) {
  <p class="muted">
    "Choose a variety, and then its plots. "
    <span class="wide-only">"You can also drag across plots, or type their letters."</span>
  </p>
  <div class="seed-tray" role="group" aria-label="What to sow">
    for variety, name in plan.varieties key variety {
      share = sowing.share_of(variety)
      <button aria-pressed={@brush == variety} on.click={@brush = variety}>
        <Stake variety={variety}/>" {name} "
        <small class.success={share == plan.plots_each()} class.danger={share > plan.plots_each()}>
          "{share}/{plan.plots_each()}"
        </small>
      </button>
    }
    <button aria-pressed={@brush is none} on.click={@brush = none}>
      <Icon name={icons.eraser}/>"Clear"
    </button>
  </div>
}
