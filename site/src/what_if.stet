// A place to try other layouts on a field whose figures are known. Nothing here is saved. It also
// lets an officer see whether her draft has anything to teach.
import fields
import random
import extra/data_table
import ../../share/blocks { as_marks, Block }
import ../../share/harvest { Average, Harvest }
import ../../share/layout { Layout }
import ../../share/plan { Figures, Plan, Tonnes }
import ./block_map { mark_at }
import ./chance
import ./field_map { FieldFrame }
import ./group { Bar }
import ./lottery { Lottery, tries }
import ./methods { Method }
import ./plot_buttons { plot_cursor, plot_label }
import ./report { HarvestedPlot, Report }

// The seed is fixed, so that everyone who has no layout starts from the same one.
fn first_strips(plan: Plan) -> Layout {
  var rng = random.new(1)
  Method.row_strips.lottery(plan).draw(plan, edit rng)
}

// It starts from the person's own layout, if they have one.
pub view WhatIf(plan: Plan, figures: Figures, own: Layout?, own_blocks: [Block]) {
  var tried = own else first_strips(plan)
  live harvest = Harvest { figures, layout: @tried }
  live marks: List<Block?> = if blocks.fit(plan, @tried, own_blocks) {
    as_marks(own_blocks)
  } else {
    []
  }

  fn draw(lottery: Lottery) {
    var rng = chance.new_rng()
    @tried = lottery.draw(plan, edit rng)
  }

  <div class="stack">
    <p class="muted">
      "Choose two plots to swap them, or draw a new layout. Nothing here is saved."
    </p>
    <div class="row">
      for method in Method.all {
        <button on.click={draw(method.lottery(plan))}>{method.label}</button>
      }
      if not own_blocks.is_empty() {
        <button on.click={draw(Lottery.within(own_blocks))}>"Draw again within your blocks"</button>
      }
      if own is some(mine) {
        <button class="ghost" disabled={@tried == mine} on.click={@tried = mine}>
          "Back to mine"
        </button>
      }
    </div>
  </div>
  <Report plan={plan} harvest={@harvest}>
    <SwappingField
      plan={plan}
      harvest={@harvest}
      marks={@marks}
      on.swap={@tried = @tried.swapped(value.0, value.1)}
    />
  </Report>
}

view SwappingField(plan: Plan, harvest: Harvest, marks: [Block?], on.swap: (Size, Size)) {
  live cursor = plot_cursor(plan.grid)
  var held: Size? = none

  fn choose(plot: Size) {
    if @held.take() is some(first) { on.swap((first, plot)) } else { @held = plot }
  }

  <FieldFrame
    grid={plan.grid}
    marks={marks}
    role="group"
    aria-label="Plots to swap"
    on.keydown={@cursor.press(event)}
  >
    for plot, variety in harvest.layout.plots key plot {
      block = mark_at(marks, plot)
      <button
        class="plot bare plain"
        id="plot-{plot}"
        tabindex={if plot == @cursor.plot { 0 } else { -1 }}
        aria-label="{plot_label(plan, plot, variety, block)}, {harvest.plot_yield(plot)} t/ha"
        aria-pressed={@held == plot}
        on.focus={@cursor.follow(plot)}
        on.click={choose(plot)}
      >
        <HarvestedPlot plan={plan} harvest={harvest} plot={plot} block={block}/>
      </button>
    }
  </FieldFrame>
}

// `method` is none in the row for the trainee's own blocks, which sorts last by that column.
data MethodRow {
  method: Method?,
  misleading: Int,
  total: Tonnes,  // The table sorts by this, and shows the next.
  distortion: Average,
}

MethodRow is fields.Fields

fn method_rows(plan: Plan, figures: Figures, own_blocks: [Block]) -> List<MethodRow> {
  var records =
    Method.all.map(method => (some(method), method.lottery(plan).track_record(plan, figures)))
  if not own_blocks.is_empty() {
    records.push((none, Lottery.within(own_blocks).track_record(plan, figures)))
  }

  records.map(((method, record)) => MethodRow {
    method,
    misleading: record.misleading,
    total: record.total,
    distortion: record.distortion,
  })
}

pub view MethodTable(plan: Plan, figures: Figures, own_blocks: [Block]) {
  live rows = method_rows(plan, figures, own_blocks)

  live columns = [
    data_table.column("method", "Method", cell_class: "wrap"),
    data_table.column("misleading", "Got a pair wrong"),
    data_table.column("total", "Average distortion"),
  ]
  live table = data_table.table(@rows, row => row.method?.name else "own_blocks", @columns)

  <hgroup>
    <h2>"Which method suits this field?"</h2>
    <p>
      "One layout can be lucky, so each method is tried {tries} times on this soil, with lots drawn afresh each time."
    </p>
  </hgroup>
  <data_table.Table table={@table} label="How each method fares">
    view cell(row, field) {
      match field {
        "method" => <div class="method">
          <b>{row.method?.label else "Your blocks"}</b>
          <small class="muted">
            {row.method?.how else "Lots are drawn within the blocks that you handed in."}
          </small>
        </div>
        "misleading" => <Bar amount={F64(row.misleading)} most={F64(tries)}>
          "{row.misleading} of {tries}"
        </Bar>
        else => "{row.distortion} t/ha"
      }
    }
  </data_table.Table>
}
