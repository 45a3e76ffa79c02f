// Where a trainee lays out the field, and hands the layout in.
import calls
import icons { Icon }
import widgets/dialog
import widgets/shortcuts { Command }
import ../../share/plan { Plan }
import ../../share/work { Entry }
import ../../src/taking_part
import ./chance
import ./field_map { Briefing }
import ./sowing { Sowing }
import ./sowing_field { Brush, SowingField, Stroke }
import ./trays { BlockTray, JobSwitch, SeedTray }
import ./worksheet { Step, worksheet }

const commands = [
  Command { id: Step.back, label: "Undo", keys: "mod+z" },
  Command { id: Step.forward, label: "Redo", keys: "mod+shift+z" },
]

pub view Editor(id: Text, plan: Plan, handed_in: Entry?) {
  var brush: Brush = :variety(0)
  var listener = shortcuts.Listener()
  live sheet = worksheet(id, plan, handed_in)
  live sowing = @sheet.sowing
  live decision = calls.deciding_on(handed_in.map(it => it.as_offer()))

  fn paint(stroke: Stroke) {
    next = match stroke.brush {
      :variety(variety) => @sowing.with_variety(stroke.plot, variety)
      :block(block) => @sowing.with_mark(stroke.plot, block)
    }

    @sheet.lay_out(next, is_new_step: not stroke.continues)
  }

  fn hand_in() {
    sent = copy @sowing
    await Server.taking_part.hand_in(id, @decision.seen, sent.as_offer())
    if @sowing == sent { @sheet.forget_unsent() }
  }

  <div
    class="workbench"
    on.keydown={if @listener.press(event, commands) is some(step) { @sheet.retrace(step) }}
  >
    <div class="stack">
      <JobSwitch brush={edit @brush}/>
      if @brush is :variety(_) {
        <SeedTray plan={plan} sowing={@sowing} brush={edit @brush}/>
      } else {
        <BlockTray
          plan={plan}
          marks={@sowing.marks}
          brush={edit @brush}
          on.replace={@sheet.lay_out(Sowing { ..@sowing, marks: value })}
        />
      }
      <SowingField
        plan={plan}
        plots={@sowing.plots}
        marks={@sowing.marks}
        brush={@brush}
        on.paint={paint(value)}
      />
      <Tools plan={plan} sheet={@sheet}/>
    </div>
    <div class="part">
      <Briefing plan={plan}/>
      <HandInCard plan={plan} sheet={@sheet} on.hand_in={await hand_in()}/>
    </div>
  </div>
}

view Tools(plan: Plan, sheet: worksheet) {
  fn draw_lots() {
    var rng = chance.new_rng()
    plots = sheet.sowing.filled_at_random(plan, edit rng) catch flaw {
      fail calls.invalid("No lots were drawn. {flaw.explained(plan)}")
    }

    sheet.lay_out(Sowing { ..sheet.sowing, plots })
  }

  fn start_again() {
    sheet.lay_out(Sowing { ..Sowing.bare(plan), marks: sheet.sowing.marks })
  }

  <div class="row tools">
    <button class="ghost" disabled={not sheet.can_undo} on.click={sheet.retrace(:back)}>
      <Icon name={icons.undo_2}/>"Undo"
    </button>
    <button class="ghost" disabled={not sheet.can_redo} on.click={sheet.retrace(:forward)}>
      <Icon name={icons.redo_2}/>"Redo"
    </button>
    <button class="ghost" disabled={not sheet.sowing.plots.has(none)} on.click={draw_lots()}>
      <Icon name={icons.dices}/>"Draw lots for the rest"
    </button>
    <button class="ghost" on.click={start_again()}>
      <Icon name={icons.rotate_ccw}/>"Start again"
    </button>
  </div>
}

view HandInCard(plan: Plan, sheet: worksheet, on.hand_in) {
  live to_do = sheet.sowing.to_do(plan)

  // Undo brings the plots and the blocks back, but not the reasoning.
  fn go_back_to(earlier: Sowing) {
    if sheet.sowing.reasoning != earlier.reasoning {
      is_sure = await dialog.confirm("Drop your new reasoning?", accept: "Drop it")
      if not is_sure { return }
    }

    sheet.lay_out(earlier)
    sheet.forget_unsent()
  }

  <section class="card stack">
    <label>
      "Why this layout? (optional)"
      <textarea
        maxlength="600"
        value={sheet.sowing.reasoning}
        on.input={sheet.set_reasoning(value)}
      ></textarea>
    </label>
    <p role="status" class="readiness" class.success={sheet.is_handed_in}>
      {@to_do else readiness(sheet.is_handed_in, has_earlier: sheet.saved is not none)}
    </p>
    <div class="row">
      <button
        class="primary"
        disabled={sheet.is_handed_in or @to_do is not none}
        on.click={await on.hand_in()}
      >
        "Hand in"
      </button>
      if sheet.saved is some(earlier) and not sheet.is_handed_in {
        <button class="ghost" on.click={await go_back_to(earlier)}>
          "Back to what I handed in"
        </button>
      }
    </div>
  </section>
}

table readiness(is_handed_in: Bool, has_earlier: Bool) -> Text {
  true  | _     => "Handed in. You can change it until the layouts are locked."
  false | true  => "These changes don't count until you hand them in."
  false | false => "Every variety has its share. It's ready to hand in."
}
