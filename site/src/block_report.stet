// How good a layout's blocks were, whatever luck its own draw had.
import fields
import extra/data_table
import ../../share/blocks { Block }
import ../../share/harvest { Harvest }
import ../../share/plan { Plan }
import ../../share/worst_case
import ./lottery { Lottery, tries }
import ./methods { Method }

data Comparison { measure: Text, with_blocks: Text, without: Text }

Comparison is fields.Fields

fn comparisons(plan: Plan, harvest: Harvest, blocks: [Block]) -> List<Comparison> {
  figures = harvest.figures
  worst = harvest.per_plot(worst_case.within(blocks, figures))
  worst_of_all = harvest.per_plot(worst_case.with_no_blocks(figures.soil, plan.plots_each()))
  record = Lottery.within(blocks).track_record(plan, figures)
  random = Method.lots.lottery(plan).track_record(plan, figures)
  [
    Comparison {
      measure: "Worst case",
      with_blocks: "{worst} t/ha",
      without: "{worst_of_all} t/ha",
    },
    Comparison {
      measure: "Got a pair wrong",
      with_blocks: "{record.misleading} of {tries}",
      without: "{random.misleading} of {tries}",
    },
    Comparison {
      measure: "Average distortion",
      with_blocks: "{record.distortion} t/ha",
      without: "{random.distortion} t/ha",
    },
  ]
}

pub view BlockReport(plan: Plan, harvest: Harvest, blocks: [Block]) {
  live rows = comparisons(plan, harvest, blocks)
  live columns = [
    data_table.column("measure", "Measure", sortable: false, cell_class: "wrap"),
    data_table.column("with_blocks", "These blocks", sortable: false, numeric: true),
    data_table.column("without", "No blocks", sortable: false, numeric: true),
  ]
  live table = data_table.table(@rows, row => row.measure, @columns)

  <section class="stack block-report">
    <hgroup>
      <h2>"How good were the blocks, luck aside?"</h2>
      <p>
        "The worst case is the most distortion that any layout in them could have. The rest comes from {tries} fresh draws within them. With no blocks, the draws are those of “{Method.lots.label}”."
      </p>
    </hgroup>
    <data_table.Table
      table={@table}
      label="These blocks, beside no blocks"
      cards={false}
      class="averages"
    />
  </section>
}
