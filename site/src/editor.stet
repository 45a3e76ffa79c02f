// Where a trainee lays out the field, and hands the layout in.
import calls
import icons { Icon }
import storage
import extra/undo
import widgets/dialog
import widgets/shortcuts { Command }
import ../../share/blocks { as_marks, Block }
import ../../share/plan { Plan, Variety }
import ../../share/work { Entry }
import ../../src/taking_part
import ./block_map { BlockNumber }
import ./field_map { Briefing, Stake }
import ./methods { Method }
import ./sowing { Sowing }
import ./sowing_field { Brush, has_long_numbers, SowingField, Stroke }
import ./suggestions

type Step = back | forward

// What Undo brings back, which is all of a Sowing but its reasoning.
data Ground { plots: List<Variety?>, marks: List<Block?> }

const commands = [
  Command { id: Step.back, label: "Undo", keys: "mod+z" },
  Command { id: Step.forward, label: "Redo", keys: "mod+shift+z" },
]

pub view Editor(id: Text, plan: Plan, handed_in: Entry?) {
  var brush: Brush = :variety(0)
  var history = undo.History<Ground>.new()
  var listener = shortcuts.Listener()

  // Work that hasn't been handed in stays on the device, so that it outlasts a reload.
  live unsent = storage.slot<Sowing?>("sowing {id}", none, on.outside_change: @history.clear())
  live saved = handed_in.map(it => Sowing.from_entry(it))
  live sowing = @unsent.value else @saved else Sowing.bare(plan)
  live ground = Ground { plots: @sowing.plots, marks: @sowing.marks }
  live is_handed_in = @saved == @sowing
  live decision = calls.deciding_on(handed_in.map(it => it.as_offer()))

  fn lay_out(next: Ground, is_new_step: Bool = true) {
    if next == @ground { return }
    if is_new_step { @history.record(@ground) }
    @unsent.set(Sowing { ..@sowing, plots: next.plots, marks: next.marks })
  }

  fn paint(stroke: Stroke) {
    var next = copy @ground
    match stroke.brush {
      :variety(variety) => next.plots[stroke.plot] = variety
      :block(block) => next.marks = @sowing.with_mark(stroke.plot, block).marks
    }

    lay_out(next, is_new_step: not stroke.continues)
  }

  fn draw_lots() {
    var rng = suggestions.new_rng()
    plots = @sowing.filled_at_random(plan, edit rng) catch flaw {
      fail calls.invalid("No lots were drawn. {flaw.explained(plan)}")
    }

    lay_out(Ground { ..@ground, plots })
  }

  fn retrace(step: Step) {
    var next = copy @ground
    has_moved = if step is :back { @history.undo(edit next) } else { @history.redo(edit next) }
    if has_moved { lay_out(next, is_new_step: false) }
  }

  // Undo brings the plots and the blocks back, but not the reasoning.
  fn go_back_to(earlier: Sowing) {
    if @sowing.reasoning != earlier.reasoning {
      is_sure = await dialog.confirm("Drop your new reasoning?", accept: "Drop it")
      if not is_sure { return }
    }

    lay_out(Ground { plots: earlier.plots, marks: earlier.marks })
    @unsent.set(none)
  }

  fn hand_in() {
    sent = copy @sowing
    await Server.taking_part.hand_in(id, @decision.seen, sent.as_offer())
    if @sowing == sent { @unsent.set(none) }
  }

  <div
    class="workbench"
    on.keydown={if @listener.press(event, commands) is some(step) { retrace(step) }}
  >
    <div class="stack">
      <JobSwitch brush={edit @brush}/>
      if @brush is :variety(_) {
        <SeedTray plan={plan} sowing={@sowing} brush={edit @brush}/>
      } else {
        <BlockTray
          plan={plan}
          marks={@sowing.marks}
          brush={edit @brush}
          on.replace={lay_out(Ground { ..@ground, marks: value })}
        />
      }
      <SowingField
        plan={plan}
        plots={@sowing.plots}
        marks={@sowing.marks}
        brush={@brush}
        on.paint={paint(value)}
      />
      <div class="row tools">
        <button class="ghost" disabled={not @history.can_undo()} on.click={retrace(:back)}>
          <Icon name={icons.undo_2}/>"Undo"
        </button>
        <button class="ghost" disabled={not @history.can_redo()} on.click={retrace(:forward)}>
          <Icon name={icons.redo_2}/>"Redo"
        </button>
        <button class="ghost" disabled={not @sowing.plots.has(none)} on.click={draw_lots()}>
          <Icon name={icons.dices}/>"Draw lots for the rest"
        </button>
        <button
          class="ghost"
          on.click={lay_out(Ground { ..@ground, plots: Sowing.bare(plan).plots })}
        >
          <Icon name={icons.rotate_ccw}/>"Start again"
        </button>
      </div>
    </div>
    <div class="part">
      <Briefing plan={plan}/>
      <section class="card stack">
        <label>
          "Why this layout? (optional)"
          <textarea
            maxlength="600"
            value={@sowing.reasoning}
            on.input={@unsent.set(Sowing { ..@sowing, reasoning: value })}
          ></textarea>
        </label>
        <p role="status" class="readiness" class.success={@is_handed_in}>
          {@sowing.to_do(plan) else readiness(@is_handed_in, has_earlier: handed_in is not none)}
        </p>
        <div class="row">
          <button
            class="primary"
            disabled={@is_handed_in or @sowing.to_do(plan) is not none}
            on.click={await hand_in()}
          >
            "Hand in"
          </button>
          if @saved is some(earlier) and not @is_handed_in {
            <button class="ghost" on.click={await go_back_to(earlier)}>
              "Back to what I handed in"
            </button>
          }
        </div>
      </section>
    </div>
  </div>
}

table readiness(is_handed_in: Bool, has_earlier: Bool) -> Text {
  true  | _     => "Handed in. You can change it until the layouts are locked."
  false | true  => "These changes don't count until you hand them in."
  false | false => "Every variety has its share. It's ready to hand in."
}

view JobSwitch(edit brush: Brush) {
  live is_sowing = @brush is :variety(_)

  <div class="segmented job-switch" role="group" aria-label="What to do">
    <button aria-pressed={@is_sowing} on.click={if not @is_sowing { @brush = :variety(0) }}>
      "Sow varieties"
    </button>
    <button aria-pressed={not @is_sowing} on.click={if @is_sowing { @brush = :block(1) }}>
      "Mark blocks"
    </button>
  </div>
}

// The varieties to choose from, each with how much of its share has been sown.
view SeedTray(plan: Plan, sowing: Sowing, edit brush: Brush) {
  <p class="muted">
    "Choose a variety, and then its plots. "
    <span class="wide-only">"You can also drag across plots, or type their letters."</span>
  </p>
  <div class="seed-tray" role="group" aria-label="What to sow">
    for variety, name in plan.varieties key variety {
      share = sowing.share_of(variety)
      <button aria-pressed={@brush == :variety(variety)} on.click={@brush = :variety(variety)}>
        <Stake variety={variety}/>" {name} "
        <small class.success={share == plan.plots_each()} class.danger={share > plan.plots_each()}>
          "{share}/{plan.plots_each()}"
        </small>
      </button>
    }
    <button aria-pressed={@brush == :variety(none)} on.click={@brush = :variety(none)}>
      <Icon name={icons.eraser}/>"Clear"
    </button>
  </div>
}

// The blocks to choose from, each with how many plots it has, and the ways to mark them all at
// once.
view BlockTray(plan: Plan, marks: [Block?], edit brush: Brush, on.replace: List<Block?>) {
  live size = plan.varieties.size

  <p class="muted">
    "Choose a block, and then {@size} plots that touch and whose soil looks alike. "
    <span class="wide-only">
      if has_long_numbers(plan) {
        "You can also drag across plots, or type their numbers with a space after each."
      } else {
        "You can also drag across plots, or type their numbers."
      }
    </span>
  </p>
  <div class="row presets">
    for method in [Method.row_blocks, :column_blocks] {
      <button class="small" on.click={on.replace(as_marks(method.blocks(plan)))}>
        {method.label}
      </button>
    }
    <button class="small" disabled={marks.is_empty()} on.click={on.replace([])}>
      "Remove all blocks"
    </button>
  </div>
  <div class="seed-tray block-tray" role="group" aria-label="Which block to mark">
    for block in 1..=plan.plots_each() {
      count = marks.count(mark => mark == block)
      <button aria-pressed={@brush == :block(block)} on.click={@brush = :block(block)}>
        <BlockNumber block={block}/>" "
        <small class.success={count == @size} class.danger={count > @size}>"{count}/{@size}"</small>
      </button>
    }
    <button aria-pressed={@brush == :block(none)} on.click={@brush = :block(none)}>
      <Icon name={icons.eraser}/>"Unmark"
    </button>
  </div>
}
