// A field to sow, or to mark blocks on, by clicking, dragging or typing.
import ../../share/blocks { Block }
import ../../share/plan { Plan, Variety }
import ./block_map { mark_at }
import ./field_map { FieldFrame, letter, PlotFace }
import ./plot_buttons { plot_cursor, plot_label }

// What's put on a plot. None takes its variety or its block off, and leaves the other.
pub type Brush = variety(Variety?) | block(Block?)

// `continues` is true for each change of a drag or a number after the first, so that one Undo takes
// it all back.
pub data Stroke { plot: Size, brush: Brush, continues: Bool = false }

// With this many blocks, a digit may be the start of a number, so Space or Enter has to end it.
pub fn has_long_numbers(plan: Plan) -> Bool { plan.plots_each() >= 10 }

// `brush` is what a click puts on a plot. Its kind also says whether the keys sow or mark.
pub view SowingField(
  plan: Plan,
  plots: [Variety?],
  marks: [Block?],
  brush: Brush,
  on.paint: Stroke,
) {
  live cursor = plot_cursor(plan.grid)
  var has_painted = false
  var number_so_far: Block? = none

  action drag() {
    restart if running

    @has_painted = false
    await Window.wait_for(["pointerup", "pointercancel", "blur"])
  }

  fn carry_on(plot: Size, paint: Brush) {
    if paint == :variety(plots[plot]) or paint == :block(mark_at(marks, plot)) { return }
    on.paint(Stroke { plot, brush: paint, continues: @has_painted })
    @has_painted = true
  }

  fn drag_over(plot: Size) {
    if drag.running { carry_on(plot, brush) }
  }

  fn type_digit(digit: Int, before: Block?) {
    longer = if before is some(tens) { block_numbered(plan, tens * 10 + digit) } else { none }
    block = longer else block_numbered(plan, digit) else return
    if longer is none { @has_painted = false }
    carry_on(@cursor.plot, :block(block))
    if has_long_numbers(plan) { @number_so_far = block } else { @cursor.go_to(@cursor.plot + 1) }
  }

  fn press(key: KeyEvent) {
    if key.key == "Shift" { return }  // Some keyboards need it for each digit.
    begun = @number_so_far.take()
    is_marking = brush is :block(_)
    if key.key is "Delete" | "Backspace" {
      eraser: Brush = if is_marking { :block(none) } else { :variety(none) }
      on.paint(Stroke { plot: @cursor.plot, brush: eraser })
    } else if not is_marking and typed_variety(plan, key) is some(variety) {
      on.paint(Stroke { plot: @cursor.plot, brush: :variety(variety) })
      @cursor.go_to(@cursor.plot + 1)
    } else if is_marking and typed_digit(key) is some(digit) {
      type_digit(digit, begun)
    } else if begun is not none and key.key is " " | "Enter" {
      key.prevent_default()
      @cursor.go_to(@cursor.plot + 1)
    } else {
      @cursor.press(key)
    }
  }

  <FieldFrame
    grid={plan.grid}
    marks={marks}
    role="group"
    aria-label="Your layout"
    on.keydown={press(event)}
  >
    for plot, sown in plots key plot {
      block = mark_at(marks, plot)

      // A finger only taps, so that it can still scroll the page.
      <button
        type="button"
        class="plot plain"
        id="plot-{plot}"
        tabindex={if plot == @cursor.plot { 0 } else { -1 }}
        aria-label={plot_label(plan, plot, sown, block)}
        on.focus={
          @cursor.follow(plot)
          @number_so_far = none
        }
        on.click={
          @number_so_far = none
          on.paint(Stroke { plot, brush })
        }
        on.pointerdown={
          if event.button == 0 and not event.touch {
            drag()
            drag_over(plot)
          }
        }
        on.pointerenter={drag_over(plot)}
      >
        <PlotFace grid={plan.grid} clues={plan.clues} plot={plot} sown={sown} block={block}/>
      </button>
    }
  </FieldFrame>
}

fn typed_variety(plan: Plan, key: KeyEvent) -> Variety? {
  if key.ctrl or key.meta or key.alt { return none }
  for variety in 0..plan.varieties.size {
    if letter(variety) == key.key.upper_ascii() { return variety }
  }

  none
}

fn block_numbered(plan: Plan, number: Int) -> Block? {
  if number <= plan.plots_each() { Block.of(number) } else { none }
}

fn typed_digit(key: KeyEvent) -> Int? {
  if key.ctrl or key.meta or key.alt { none } else { key.key.parse_digits(10) }
}
