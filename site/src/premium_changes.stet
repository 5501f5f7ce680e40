// The reinstatement premiums that a change moves, in a preview, the history or a notice.
import ../../share/money { Currency }
import ./figure_table { FigureRow, FigureTable }

pub view PremiumChanges(
  label: Str,
  rows: List<FigureRow>,
  currency: Currency,
  total_label: Str? = none,
) {
  <div class="premium-changes">
    <h4>"Reinstatement premiums"</h4>
    <FigureTable
      label="{label}: reinstatement premiums"
      rows_heading="Storm"
      headings={["Before", "After", "Change"]}
      rows={rows}
      currency={currency}
      total_label={total_label}
      changes_from={2}
    />
  </div>
}
