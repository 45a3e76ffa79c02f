// What a trainee chooses from, before they sow a plot or mark it.
import icons { Icon }
import ../../share/blocks { as_marks, Block }
import ../../share/plan { Plan }
import ./block_map { BlockNumber }
import ./field_map { Stake }
import ./methods { Method }
import ./sowing { Sowing }
import ./sowing_field { Brush, has_long_numbers }

pub view JobSwitch(edit brush: Brush) {
  live is_sowing = @brush is :variety(_)

  <div class="segmented job-switch" role="group" aria-label="What to do">
    <button aria-pressed={@is_sowing} on.click={if not @is_sowing { @brush = :variety(0) }}>
      "Sow varieties"
    </button>
    <button aria-pressed={not @is_sowing} on.click={if @is_sowing { @brush = :block(1) }}>
      "Mark blocks"
    </button>
  </div>
}

// The varieties to choose from, each with how much of its share has been sown.
pub view SeedTray(plan: Plan, sowing: Sowing, edit brush: Brush) {
  <p class="muted">
    "Choose a variety, and then its plots. "
    <span class="wide-only">"You can also drag across plots, or type their letters."</span>
  </p>
  <div class="seed-tray" role="group" aria-label="What to sow">
    for variety, name in plan.varieties key variety {
      share = sowing.share_of(variety)
      <button aria-pressed={@brush == :variety(variety)} on.click={@brush = :variety(variety)}>
        <Stake variety={variety}/>" {name} "
        <small class.success={share == plan.plots_each()} class.danger={share > plan.plots_each()}>
          "{share}/{plan.plots_each()}"
        </small>
      </button>
    }
    <button aria-pressed={@brush == :variety(none)} on.click={@brush = :variety(none)}>
      <Icon name={icons.eraser}/>"Clear"
    </button>
  </div>
}

// The blocks to choose from, each with how many plots it has, and the ways to mark them all at
// once.
pub view BlockTray(plan: Plan, marks: [Block?], edit brush: Brush, on.replace: List<Block?>) {
  live size = plan.varieties.size

  <p class="muted">
    "Choose a block, and then {@size} plots that touch and whose soil looks alike. "
    <span class="wide-only">
      if has_long_numbers(plan) {
        "You can also drag across plots, or type their numbers with a space after each."
      } else {
        "You can also drag across plots, or type their numbers."
      }
    </span>
  </p>
  <div class="row presets">
    for method in [Method.row_blocks, :column_blocks] {
      <button class="small" on.click={on.replace(as_marks(method.blocks(plan)))}>
        {method.label}
      </button>
    }
    <button class="small" disabled={marks.is_empty()} on.click={on.replace([])}>
      "Remove all blocks"
    </button>
  </div>
  <div class="seed-tray block-tray" role="group" aria-label="Which block to mark">
    for block in 1..=plan.plots_each() {
      count = marks.count(mark => mark == block)
      <button aria-pressed={@brush == :block(block)} on.click={@brush = :block(block)}>
        <BlockNumber block={block}/>" "
        <small class.success={count == @size} class.danger={count > @size}>"{count}/{@size}"</small>
      </button>
    }
    <button aria-pressed={@brush == :block(none)} on.click={@brush = :block(none)}>
      <Icon name={icons.eraser}/>"Unmark"
    </button>
  </div>
}
