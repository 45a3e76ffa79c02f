// The varieties in their true order and in the harvest's, with a line joining each to itself.
import ../../share/harvest { Harvest }
import ../../share/plan { Plan, Variety }
import ./field_map { VarietyName }

// Each order breaks its ties by the other, so two lines cross just when their pair is wrong.
fn true_order(plan: Plan, harvest: Harvest) -> List<Variety> {
  plan.each_variety().sorted_by(it => (-harvest.figures.true_yields[it], -harvest.total(it)))
}

fn harvest_order(plan: Plan, harvest: Harvest) -> List<Variety> {
  plan.each_variety().sorted_by(it => (-harvest.total(it), -harvest.figures.true_yields[it]))
}

pub view RankChart(plan: Plan, harvest: Harvest) {
  live truly = true_order(plan, harvest)
  live harvested = harvest_order(plan, harvest)

  <div class="rank-chart">
    <h3>"In truth"</h3>
    <span></span>
    <h3>"At harvest"</h3>
    <ol class="truly">
      for variety in @truly key variety {
        <li>
          <VarietyName plan={plan} variety={variety}/>
          <b>" {harvest.figures.true_yields[variety]}"</b>
        </li>
      }
    </ol>
    // Each rank is 10 high.
    <svg viewBox="0 0 100 {@truly.size * 10}" preserveAspectRatio="none" aria-hidden="true">
      for rank, variety in @truly key variety {
        from = rank * 10 + 5
        to = (@harvested.find(variety) else continue) * 10 + 5
        <path class="variety-{variety}" d="M0 {from} C50 {from} 50 {to} 100 {to}"/>
      }
    </svg>
    <ol class="harvested">
      for variety in @harvested key variety {
        <li>
          <VarietyName plan={plan} variety={variety}/>
          <b>" {harvest.per_plot(harvest.total(variety))}"</b>
        </li>
      }
    </ol>
  </div>
  <small class="muted">"Where two lines cross, that pair came out in the wrong order."</small>
}
