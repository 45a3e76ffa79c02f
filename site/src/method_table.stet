// How each method fares on a field whose figures are known.
import fields
import extra/data_table
import ../../share/blocks { Block }
import ../../share/plan { Figures, Plan }
import ./bar { Bar }
import ./lottery { Lottery, TrackRecord, tries }
import ./methods { Method }

// `method` is none in the row for the trainee's own blocks, which sorts last by that column.
data MethodRow { method: Method?, record: TrackRecord }

MethodRow is fields.Fields

fn method_rows(plan: Plan, figures: Figures, own_blocks: [Block]) -> List<MethodRow> {
  var lotteries = Method.all.map(method => (some(method), method.lottery(plan)))
  if not own_blocks.is_empty() { lotteries.push((none, Lottery.within(own_blocks))) }
  lotteries.map(((method, it)) => MethodRow { method, record: it.track_record(plan, figures) })
}

pub view MethodTable(plan: Plan, figures: Figures, own_blocks: [Block]) {
  live rows = method_rows(plan, figures, own_blocks)

  live columns = [
    data_table.column("method", "Method", cell_class: "wrap"),
    data_table.column("record.misleading", "Got a pair wrong"),
    // This sorts by the exact total, and its cells show the rounded mean.
    data_table.column("record.total", "Average distortion"),
  ]
  live table = data_table.table(@rows, row => row.method?.name else "own_blocks", @columns)

  <hgroup>
    <h2>"Which method suits this field?"</h2>
    <p>
      "One layout can be lucky, so each method is tried {tries} times on this soil, with lots drawn afresh each time."
    </p>
  </hgroup>
  <data_table.Table table={@table} label="How each method fares">
    view cell(row, field) {
      match field {
        "method" => <div class="method">
          <b>{row.method?.label else "Your blocks"}</b>
          <small class="muted">
            {row.method?.how else "Lots are drawn within the blocks that you handed in."}
          </small>
        </div>
        "record.misleading" => <Bar amount={F64(row.record.misleading)} most={F64(tries)}>
          "{row.record.misleading} of {tries}"
        </Bar>
        else => "{row.record.distortion} t/ha"
      }
    }
  </data_table.Table>
}
