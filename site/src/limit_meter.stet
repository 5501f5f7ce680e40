// A bar that fills as an annual limit is used up.

pub view LimitMeter(label: Str, used: Int, left: Int) {
  live percent = if left == 0 { 100 } else { used * 100 / (used + left) }

  <div
    class="limit-meter"
    class.spent={left == 0}
    role="img"
    aria-label="{label} is {@percent}% used"
  >
    <div style.width="{@percent}%"></div>
  </div>
}
