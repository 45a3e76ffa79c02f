// Drawings of a field, and the parts that they share. A plot's mark is the number of its block, and
// a clue is drawn as an icon.
import icons { Icon }
import ../../share/blocks { Block }
import ../../share/field { Clue, Grid, Place }
import ../../share/plan { Plan, Variety }
import ./block_map { BlockNumber, BlockOutlines, mark_at }

pub fn letter(variety: Variety) -> Str { "ABCDEFGH"[variety..variety + 1] }

// A variety's letter, on its color.
pub view Stake(variety: Variety) {
  <span class="stake variety-{variety}">{letter(variety)}</span>
}

pub view VarietyName(plan: Plan, variety: Variety) {
  <span class="variety-name"><Stake variety={variety}/>" {plan.varieties[variety]}"</span>
}

// The grass around a field. Its children are the plots, in order. It outlines the blocks in
// `marks`.
pub view FieldFrame(grid: Grid, marks: [Block?] = [], children: view(), ...div) {
  <div
    class="field-frame"
    style.max-width="{min(grid.columns * 120, grid.columns * 560 / grid.rows)}px"
  >
    <span class="north" aria-hidden="true"><Icon name={icons.navigation_2}/>"North"</span>
    <div class="plots" style.grid-template-columns="repeat({grid.columns}, 1fr)" ...>
      children()
      <BlockOutlines grid={grid} marks={marks}/>
    </div>
  </div>
}

// A field as it looks to someone walking it, with a stake in each plot that's `sown`.
pub view FieldMap(
  grid: Grid,
  clues: [Clue],
  label: Str,
  sown: [Variety] = [],
  marks: [Block?] = [],
) {
  <FieldFrame grid={grid} marks={marks} role="group" aria-label={label}>
    for plot in 0..grid.plot_count() {
      <div class="plot">
        <PlotFace
          grid={grid}
          clues={clues}
          plot={plot}
          sown={sown.get(plot)}
          block={mark_at(marks, plot)}
        />
      </div>
    }
  </FieldFrame>
}

// The clues' icons stay in sight once a plot is sown, since that's when they matter.
pub view PlotFace(grid: Grid, clues: [Clue], plot: Size, sown: Variety?, block: Block?) {
  if sown is some(variety) {
    <span class="crop variety-{variety}"></span>
  } else {
    for i, clue in clues key i {
      <span
        class="tint feature-{clue.feature.name}"
        style.opacity={clue.strength(grid, plot) * 0.45}
      ></span>
    }
  }
  <BlockNumber block={block}/>
  if sown is some(variety) { <span class="letter">{letter(variety)}</span> }
  <ClueIcons grid={grid} clues={clues} plot={plot}/>
}

pub view ClueIcons(grid: Grid, clues: [Clue], plot: Size) {
  <span class="clue-icons">
    for i, clue in clues_at(grid, clues, plot) key i { <ClueIcon clue={clue}/> }
  </span>
}

// A slope has an icon only at its foot, or it would cover the field.
pub fn clues_at(grid: Grid, clues: [Clue], plot: Size) -> List<Clue> {
  clues.filter(clue => clue.strength(grid, plot) >= if clue.feature is :slope { 1.0 } else { 0.5 })
}

view ClueIcon(clue: Clue) {
  <span class="clue-icon feature-{clue.feature.name}">
    match clue.feature {
      :slope => <SlopeIcon foot={clue.place}/>
      :wet => <Icon name={icons.droplet}/>
      :shade => <Icon name={icons.tree_deciduous}/>
      :stones => <Icon name={icons.mountain}/>
      :manure => <Icon name={icons.sprout}/>
      :traffic => <Icon name={icons.tractor}/>
    }
  </span>
}

// An arrow that points downhill, or a dip if the ground falls to the middle from every side.
view SlopeIcon(foot: Place) {
  <svg class="slope-icon" viewBox="-12 -12 24 24" aria-hidden="true">
    if foot is :middle {
      <path class="dip" d="M-11 -5 C-4 -5 -6 7 0 7 S4 -5 11 -5"/>
    } else {
      <g transform="rotate({F64(foot.southward).atan2(F64(foot.eastward)).to_degrees()})">
        <path d="M-9 0 H9"/>
        <path class="arrowhead" d="M2 -7 L9 0 L2 7"/>
      </g>
    }
  </svg>
}

// A short key to the clues' icons, for a map that has no briefing beside it.
pub view ClueKey(clues: [Clue]) {
  if not clues.is_empty() {
    <ul class="clue-key muted">
      for i, clue in clues key i { <li><ClueIcon clue={clue}/>{clue.description()}</li> }
    </ul>
  }
}

// The officer's briefing, and a key to the clues on the map.
pub view Briefing(plan: Plan) {
  <section class="stack">
    <h2>"Walking the field"</h2>
    if not plan.briefing.is_blank() { <blockquote>{plan.briefing}</blockquote> }
    if plan.clues.is_empty() {
      <p class="muted">
        "There's nothing to see on the surface. That doesn't mean that the soil is even."
      </p>
    }
    <ul class="clues">
      for i, clue in plan.clues key i {
        <li>
          <ClueIcon clue={clue}/>
          <div><b>{clue.description()}</b><small>{clue.feature.lore}</small></div>
        </li>
      }
    </ul>
  </section>
}
