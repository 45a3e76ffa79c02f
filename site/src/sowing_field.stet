// A field to sow by clicking, dragging or typing.
import ../../share/plan { Plan, Variety }
import ./field_map { FieldFrame, letter, PlotFace }
import ./plot_buttons { plot_cursor, plot_label }

// `continues` is true for each plot of a drag after the first, so that one Undo takes it all back.
pub data Stroke { plot: Size, variety: Variety?, continues: Bool = false }

// `brush` is what a click sows, or none to clear a plot.
pub view SowingField(plan: Plan, plots: [Variety?], brush: Variety?, on.sow: Stroke) {
  live cursor = plot_cursor(plan.grid)
  var has_drag_sown = false

  action drag() {
    restart if running

    @has_drag_sown = false
    await Window.wait_for(["pointerup", "pointercancel", "blur"])
  }

  fn drag_over(plot: Size) {
    if not drag.running or plots[plot] == brush { return }
    on.sow(Stroke { plot, variety: brush, continues: @has_drag_sown })
    @has_drag_sown = true
  }

  fn press(key: KeyEvent) {
    if key.key is "Delete" | "Backspace" {
      on.sow(Stroke { plot: @cursor.plot, variety: none })
    } else if typed_variety(plan, key) is some(variety) {
      on.sow(Stroke { plot: @cursor.plot, variety })
      @cursor.go_to(@cursor.plot + 1)
    } else {
      @cursor.press(key)
    }
  }

  <FieldFrame grid={plan.grid} role="group" aria-label="Your layout" on.keydown={press(event)}>
    for plot, sown in plots key plot {
      // A finger only taps, so that it can still scroll the page.
      <button
        type="button"
        class="plot plain"
        id="plot-{plot}"
        tabindex={if plot == @cursor.plot { 0 } else { -1 }}
        aria-label={plot_label(plan, plot, sown)}
        on.focus={@cursor.follow(plot)}
        on.click={on.sow(Stroke { plot, variety: brush })}
        on.pointerdown={
          if event.button == 0 and not event.touch {
            drag()
            drag_over(plot)
          }
        }
        on.pointerenter={drag_over(plot)}
      >
        <PlotFace grid={plan.grid} clues={plan.clues} plot={plot} sown={sown}/>
      </button>
    }
  </FieldFrame>
}

fn typed_variety(plan: Plan, key: KeyEvent) -> Variety? {
  if key.ctrl or key.meta or key.alt { return none }
  for variety in 0..plan.varieties.size {
    if letter(variety) == key.key.upper_ascii() { return variety }
  }

  none
}
