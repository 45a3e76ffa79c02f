// A place to try other layouts on a field whose figures are known. Nothing here is saved. It also
// lets an officer see whether her draft has anything to teach.
import random
import ../../share/blocks { as_marks, Block }
import ../../share/harvest { Harvest }
import ../../share/layout { Layout }
import ../../share/plan { Figures, Plan }
import ./block_map { mark_at }
import ./chance
import ./field_map { FieldFrame }
import ./lottery { Lottery }
import ./methods { Method }
import ./plot_buttons { plot_cursor, plot_label }
import ./report { HarvestedPlot, Report }

// The seed is fixed, so that everyone who has no layout starts from the same one.
fn first_strips(plan: Plan) -> Layout {
  var rng = random.new(1)
  Method.row_strips.lottery(plan).draw(plan, edit rng)
}

// It starts from the person's own layout, if they have one.
pub view WhatIf(plan: Plan, figures: Figures, own: Layout?, own_blocks: [Block]) {
  var tried = own else first_strips(plan)
  live harvest = Harvest { figures, layout: @tried }
  live marks: List<Block?> = if blocks.fit(plan, @tried, own_blocks) {
    as_marks(own_blocks)
  } else {
    []
  }

  fn draw(lottery: Lottery) {
    var rng = chance.new_rng()
    @tried = lottery.draw(plan, edit rng)
  }

  <div class="stack">
    <p class="muted">
      "Choose two plots to swap them, or draw a new layout. Nothing here is saved."
    </p>
    <div class="row">
      for method in Method.all {
        <button on.click={draw(method.lottery(plan))}>{method.label}</button>
      }
      if not own_blocks.is_empty() {
        <button on.click={draw(Lottery.within(own_blocks))}>"Draw again within your blocks"</button>
      }
      if own is some(mine) {
        <button class="ghost" disabled={@tried == mine} on.click={@tried = mine}>
          "Back to mine"
        </button>
      }
    </div>
  </div>
  <Report plan={plan} harvest={@harvest}>
    <SwappingField
      plan={plan}
      harvest={@harvest}
      marks={@marks}
      on.swap={@tried = @tried.swapped(value.0, value.1)}
    />
  </Report>
}

view SwappingField(plan: Plan, harvest: Harvest, marks: [Block?], on.swap: (Size, Size)) {
  live cursor = plot_cursor(plan.grid)
  var held: Size? = none

  fn choose(plot: Size) {
    if @held.take() is some(first) { on.swap((first, plot)) } else { @held = plot }
  }

  <FieldFrame
    grid={plan.grid}
    marks={marks}
    role="group"
    aria-label="Plots to swap"
    on.keydown={@cursor.press(event)}
  >
    for plot, variety in harvest.layout.plots key plot {
      block = mark_at(marks, plot)
      <button
        class="plot bare plain"
        id="plot-{plot}"
        tabindex={if plot == @cursor.plot { 0 } else { -1 }}
        aria-label="{plot_label(plan, plot, variety, block)}, {harvest.plot_yield(plot)} t/ha"
        aria-pressed={@held == plot}
        on.focus={@cursor.follow(plot)}
        on.click={choose(plot)}
      >
        <HarvestedPlot plan={plan} harvest={harvest} plot={plot} block={block}/>
      </button>
    }
  </FieldFrame>
}
