// What one layout would have harvested, and where that would have misled.
import fields
import icons { Icon }
import extra/data_table
import ../../share/blocks { Block }
import ../../share/harvest { Harvest, Pair }
import ../../share/plan { Plan, Tonnes, Variety }
import ./block_map { BlockNumber }
import ./block_report { BlockReport }
import ./field_map { ClueKey, ClueIcons, Stake, VarietyName }
import ./rank_chart { RankChart }
import ./soil_map { SoilKey, SoilShade }
import ./words

// Its children are the map of the field. Any `blocks` are judged too.
pub view Report(plan: Plan, harvest: Harvest, blocks: [Block] = [], children: view()) {
  <Verdict harvest={harvest}/>
  <div class="halves">
    <div class="part">
      <section class="stack">
        <h2>"What each plot yields, in t/ha"</h2>
        children()
        <SoilKey/>
        <ClueKey clues={plan.clues}/>
      </section>
      <VarietyTable plan={plan} harvest={harvest}/>
    </div>
    <div class="part">
      if not blocks.is_empty() {
        <BlockReport plan={plan} harvest={harvest} blocks={blocks}/>
      }
      <section class="stack">
        <h2>"How the varieties rank"</h2>
        <RankChart plan={plan} harvest={harvest}/>
        <ul class="pairs">
          for pair in harvest.wrong_pairs() + harvest.dead_heats() key (pair.better, pair.worse) {
            <MisleadingPair plan={plan} harvest={harvest} pair={pair}/>
          }
        </ul>
      </section>
    </div>
  </div>
}

// What's drawn in one plot of a harvested field.
pub view HarvestedPlot(plan: Plan, harvest: Harvest, plot: Size, block: Block?) {
  live bonus = harvest.figures.soil[plot]

  <SoilShade bonus={@bonus} widest={soil_map.widest(harvest.figures.soil)}/>
  <Stake variety={harvest.layout.plots[plot]}/>
  <ClueIcons grid={plan.grid} clues={plan.clues} plot={plot}/>
  <b class="figure">"{harvest.plot_yield(plot)}"</b>
  <small class="bonus">"soil {words.signed(@bonus)}"</small>
  <BlockNumber block={block}/>
}

view Verdict(harvest: Harvest) {
  live is_right = harvest.has_every_pair_right()
  live distortion = harvest.distortion()

  <div class="verdict" class.right={@is_right} role="status">
    <Icon name={if @is_right { icons.circle_check } else { icons.shuffle }}/>
    <div>
      <h2>{headline(harvest)}</h2>
      <p>
        if @distortion == 0 {
          "The soil was shared out perfectly evenly."
        } else {
          "Soil alone put {margin(harvest, @distortion)} between the luckiest variety and the unluckiest."
        }
        if harvest.is_lucky() {
          " That's enough to upset the closest pair, so this layout had some luck."
        }
      </p>
    </div>
  </div>
}

fn headline(harvest: Harvest) -> Text {
  (wrong, level) = (harvest.wrong_pairs().size, harvest.dead_heats().size)
  all = harvest.pairs().size.with_noun("pair", "pairs")
  if wrong > 0 { return "{wrong} of {all} came out in the wrong order" }
  if level > 0 { return "{level} of {all} couldn't be told apart" }
  if harvest.pairs().is_empty() {
    "These varieties are all truly equal"
  } else {
    "Every pair came out in the right order"
  }
}

view MisleadingPair(plan: Plan, harvest: Harvest, pair: Pair) {
  live better = plan.varieties[pair.better]
  live worse = plan.varieties[pair.worse]
  live lead = harvest.total(pair.worse) - harvest.total(pair.better)
  live head_start = harvest.soil_total(pair.worse) - harvest.soil_total(pair.better)

  <li class.wrong={@lead > 0}>
    <b>
      if @lead > 0 {
        "{@worse} beat {@better} by {margin(harvest, @lead)}"
      } else {
        "{@worse} and {@better} ran a dead heat"
      }
    </b>
    <p>
      "{@better} is truly {harvest.true_gap(pair)} t/ha better, but {@worse}'s soil was richer by {margin(harvest, @head_start)}."
    </p>
  </li>
}

// A gap between two totals, for each plot. It's never zero, so it mustn't be rounded to that.
fn margin(harvest: Harvest, gap: Tonnes) -> Text {
  average = harvest.per_plot(gap)
  if average == 0 { "less than 0.01 t/ha" } else { "{average} t/ha" }
}

// The table sorts by these, so `soil` and `harvested` are exact totals, which the cells round.
data VarietyRow {
  variety: Variety,
  name: Text,
  true_yield: Tonnes,
  soil: Tonnes,
  harvested: Tonnes,
}

VarietyRow is fields.Fields

view VarietyTable(plan: Plan, harvest: Harvest) {
  live rows = plan.each_variety().map(variety => VarietyRow {
    variety,
    name: plan.varieties[variety],
    true_yield: harvest.figures.true_yields[variety],
    soil: harvest.soil_total(variety),
    harvested: harvest.total(variety),
  })

  live columns = [
    data_table.column("name", "Variety", cell_class: "wrap"),
    data_table.column("true_yield", "True yield"),
    data_table.column("soil", "Its soil"),
    data_table.column("harvested", "Harvest"),
  ]
  live table = data_table.table(@rows, row => row.name, @columns)

  <data_table.Table
    table={@table}
    label="Each variety's averages, in t/ha"
    cards={false}
    class="averages"
  >
    view cell(row, field) {
      match field {
        "name" => <VarietyName plan={plan} variety={row.variety}/>
        "true_yield" => "{row.true_yield}"
        "soil" => "{words.signed(harvest.per_plot(row.soil))}"
        else => <b>"{harvest.per_plot(row.harvested)}"</b>
      }
    }
  </data_table.Table>
}
