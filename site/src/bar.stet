// A bar, followed by the figure that it stands for.
pub view Bar(amount: F64, most: F64, children: view()) {
  live percent = if most > 0.0 { amount / most * 100.0 } else { 0.0 }

  <span class="bar">
    <span class="track"><span style.width="{@percent.round()}%"></span></span>
    <span>children()</span>
  </span>
}
