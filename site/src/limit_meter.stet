// A bar that fills as an annual limit is used up.

pub view LimitMeter(label: Str, used: Int, left: Int) {
  live percent = percent_used(used, left)

  <div
    class="limit-meter"
    class.spent={@percent == 100}
    role="img"
    aria-label="{label} is {@percent}% used"
  >
    <div style.width="{@percent}%"></div>
  </div>
}

fn percent_used(used: Int, left: Int) -> Int {
  require used >= 0 and left >= 0

  // The bar is only full if something was used and nothing is left, and empty if nothing was used.
  claim 0 <= result <= 100 and (result == 100) == (used > 0 and left == 0)
  claim if used == 0 { result == 0 }

  if used == 0 { 0 } else { used * 100 / (used + left) }
}
