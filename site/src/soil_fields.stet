// The design form's map, in which an officer sizes the field and sets each plot's bonus.
import editing { Draft }
import icons { Icon }
import ../../share/field { Clue, Grid, max_side, Side }
import ../../share/plan { SoilBonus, TrueYield }
import ./chance
import ./field_map { ClueIcons, FieldFrame }
import ./soil_map { SoilShade }
import ./suggestions { Unevenness }

// What was typed in the plots that a smaller field has left out, by row and column. It's kept apart
// from the design, so that it's neither checked nor saved.
pub type CutOffPlots = Map<(Size, Size), Draft<SoilBonus>>

pub view SoilFields(
  edit soil: Draft<List<List<SoilBonus>>>,
  edit cut_off: CutOffPlots,
  clues: [Clue],
  lowest_yield: TrueYield?,
) {
  live grid = Grid { rows: @soil.size, columns: @soil[0].size }
  live widest = soil_map.widest(@soil.flat_map(row => row.filter_map(bonus => bonus.value())))
  var unevenness = Unevenness.clear

  fn resize(rows: Side, columns: Side) {
    var cut = copy @cut_off
    for row, bonuses in @soil {
      for column, bonus in bonuses {
        if row >= rows or column >= columns { cut[(row, column)] = bonus }
      }
    }

    @soil.truncate(rows)
    while @soil.size < rows { _ = @soil.add() }
    for row, edit bonuses in @soil {
      bonuses.truncate(columns)
      for column in bonuses.size..columns {
        bonuses.push(cut.swap_remove((row, column)) else Draft<SoilBonus>.of(0.0))
      }
    }

    @cut_off = cut
  }

  fn follow_clues() {
    lowest = lowest_yield else return
    var rng = chance.new_rng()
    @soil.set(suggestions.soil(@grid, clues, @unevenness, lowest, edit rng))
    @cut_off.clear()
  }

  <section class="stack">
    <hgroup>
      <h2>"Hidden soil"</h2><p>"Each plot adds its bonus, in t/ha, to whatever is sown in it."</p>
    </hgroup>
    <div class="side-fields">
      <SideField label="Rows" side={@grid.rows} on.choose={resize(value, @grid.columns)}/>
      <SideField label="Columns" side={@grid.columns} on.choose={resize(@grid.rows, value)}/>
    </div>
    <FieldFrame grid={@grid}>
      for plot in 0..@grid.plot_count() {
        (row, column) = (@grid.row_of(plot), @grid.column_of(plot))
        <div class="plot bare">
          if @soil[row][column].value() is some(bonus) {
            <SoilShade bonus={bonus} widest={@widest}/>
          }
          <ClueIcons grid={@grid} clues={clues} plot={plot}/>
          <input
            aria-label="Bonus in row {row + 1}, column {column + 1}"
            value={edit @soil[row][column]}
            required
          />
        </div>
      }
    </FieldFrame>
    <p class="soil-help danger">
      "Each bonus is a number from -20 to 20, with at most one decimal place."
    </p>
    <div class="side-fields">
      <select aria-label="How uneven" value={edit @unevenness}>
        for choice in Unevenness.all { <option value={choice.name}>{choice.label}</option> }
      </select>
      <button type="button" disabled={lowest_yield is none} on.click={follow_clues()}>
        <Icon name={icons.wand_sparkles}/>"Fill from the clues"
      </button>
    </div>
    <small class="muted">
      if lowest_yield is none { "Enter a true yield first, to set the scale. " }
      "Filling replaces every bonus, and adds a little scatter. You can then type over any of them."
    </small>
  </section>
}

view SideField(label: Str, side: Side, on.choose: Side) {
  <label>
    {label}
    <select value={side} on.change={on.choose(value)}>
      for count in 2..=max_side { <option value={count}>"{count}"</option> }
    </select>
  </label>
}
