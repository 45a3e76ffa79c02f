// The whole group's results, with the fairest layout first.
import browser
import fields
import icons { Icon }
import extra/data_table
import ../../share/field { Grid }
import ../../share/harvest { Average, Harvest }
import ../../share/plan { Plan, Tonnes, Variety }
import ./bar { Bar }
import ./lottery { Lottery, tries }
import ./results { Outcome }
import ./spreadsheet { plot_sheet }
import ./words

data GroupRow {
  id: Text,
  name: Text,
  plots: List<Variety>,
  wrong_count: Int,
  wrong_pairs: Text,
  remarks: Text,
  distortion: Tonnes,  // The table sorts by this, and shows the next.
  distortion_per_plot: Average,
  // It's none if there are no blocks, which the table sorts last either way.
  misleading_draws: Int?,
}

GroupRow is fields.Fields

fn GroupRow.new(plan: Plan, outcome: Outcome) -> GroupRow {
  Outcome { trainee, entry, harvest } = outcome
  wrong = harvest.wrong_pairs()
    .map(pair => "{plan.varieties[pair.worse]} over {plan.varieties[pair.better]}")
  GroupRow {
    id: trainee.id,
    name: words.name_of(trainee),
    plots: harvest.layout.plots,
    wrong_count: wrong.size,
    wrong_pairs: wrong.join(", "),
    remarks: remarks_on(plan, harvest),
    distortion: harvest.distortion(),
    distortion_per_plot: harvest.per_plot(harvest.distortion()),
    misleading_draws: if entry.blocks.is_empty() {
      none
    } else {
      Lottery.within(entry.blocks).track_record(plan, harvest.figures).misleading
    },
  }
}

// What the count of wrong pairs doesn't say. A lucky layout has no dead heat.
fn remarks_on(plan: Plan, harvest: Harvest) -> Text {
  if harvest.is_lucky() { return "Lucky" }
  harvest.dead_heats()
    .map(pair => "Dead heat between {plan.varieties[pair.better]} and {plan.varieties[pair.worse]}")
    .join("; ")
}

fn fairest_first(outcomes: [Outcome]) -> List<Outcome> {
  claim is_permutation(result, outcomes)
  claim every i in 1..result.size {
    result[i - 1].harvest.distortion() <= result[i].harvest.distortion()
  }

  outcomes.sorted_by(it => it.harvest.distortion())
}

pub view Group(plan: Plan, outcomes: [Outcome], on.choose: Text) {
  live rows = fairest_first(outcomes).map(it => GroupRow(plan, it))
  live worst = @rows.map(row => F64(row.distortion)).last() else 0.0
  live columns = [
    data_table.column("name", "Trainee", cell_class: "wrap"),
    data_table.column("map", "Layout", has_data: false),
    data_table.column("distortion", "Distortion"),
    data_table.column("wrong_count", "Wrong pairs"),
    data_table.column("wrong_pairs", "Which", sortable: false, cell_class: "wrap"),
    data_table.column("remarks", "Remarks", sortable: false, cell_class: "wrap"),
    data_table.column("misleading_draws", "Wrong draws"),
  ]
  live table = data_table.table(@rows, row => row.id, @columns)

  <header class="row">
    <hgroup>
      <h2>
        "{@rows.count(row => row.wrong_count > 0)} of {@rows.size.with_noun("layout", "layouts")} put a pair in the wrong order"
      </h2>
      <p>
        "Distortion is how far soil alone moves the luckiest variety from the unluckiest. Less is fairer. Wrong draws counts how many of {tries} fresh draws within a layout's blocks got a pair wrong."
      </p>
    </hgroup>
    <button
      class="end"
      on.click={Files.download(File([plot_sheet(plan, outcomes)], "harvest.csv"))}
    >
      <Icon name={icons.download}/>"Download every plot"
    </button>
  </header>
  <data_table.Table table={@table} label="The group's results" class="group">
    view cell(row, field) {
      match field {
        "name" => <button class="link" on.click={on.choose(row.id)}>{row.name}</button>
        "map" => <MiniMap grid={plan.grid} plots={row.plots}/>
        "distortion" => <Bar amount={F64(row.distortion)} most={@worst}>
          "{row.distortion_per_plot} t/ha"
        </Bar>
        "misleading_draws" => if row.misleading_draws is some(count) {
          "{count} of {tries}"
        } else {
          <span class="muted">"No blocks"</span>
        }
        else => "{@table.cell_text(row, field)}"
      }
    }
  </data_table.Table>
  if @rows.size > data_table.Query {}.page_size { <data_table.Footer table={@table}/> }
}

view MiniMap(grid: Grid, plots: [Variety]) {
  <svg class="mini-map" viewBox="0 0 {grid.columns} {grid.rows}" aria-hidden="true">
    for plot, variety in plots key plot {
      <rect
        class="variety-{variety}"
        x={grid.column_of(plot)}
        y={grid.row_of(plot)}
        width="0.9"
        height="0.9"
        rx="0.15"
      />
    }
  </svg>
}
