// What buying cover back comes to, as the analysts see it.
import ../../share/money { Currency }
import ../../share/year { Year }
import ../../src/reinsurers { Reinsurer }
import ./figure_table { FigureRow, FigureTable }
import ./format

pub view StormPremiums(
  year: Year,
  position: Size,
  reinsurers: List<Reinsurer>,
  currency: Currency,
) {
  <section>
    <h2>"Buying the cover back"</h2>
    <FigureTable
      label="Charges"
      rows_heading="Layer"
      headings={["Bought back", "Charge for the whole layer", "Due to reinsurers"]}
      rows={charge_rows(year, position)}
      currency={currency}
      empty="No layer pays anything for it."
    />
    <FigureTable
      label="Net"
      rows_heading="Reinsurer"
      headings={["Owes", "Reinstatement premium", "Net"]}
      rows={net_rows(year, position, reinsurers)}
      currency={currency}
      empty="No reinsurer owes anything for it."
    />
    <dl class="figures">
      <div><dt>"Insurer keeps"</dt><dd>{format.money(year.retained(position), currency)}</dd></div>
      <CostFigures
        premiums={year.premium_paid(position)}
        cost={year.cost(position)}
        currency={currency}
      />
    </dl>
  </section>
}

pub view CostFigures(premiums: Int, cost: Int, currency: Currency) {
  <div><dt>"Reinstatement premiums"</dt><dd>{format.money(premiums, currency)}</dd></div>
  <div><dt>"Insurer's cost"</dt><dd>{format.money(cost, currency)}</dd></div>
}

fn charge_rows(year: Year, position: Size) -> List<FigureRow> {
  year.covers.filter(cover => cover.payments[position] > 0).map(cover => {
    bought = cover.buy_backs[position]
    FigureRow {
      id: cover.layer.id,
      title: cover.layer.name,
      figures: [bought.amount, bought.charge, cover.layer.ceded(bought.charge)],
    }
  })
}

fn net_rows(year: Year, position: Size, reinsurers: [Reinsurer]) -> List<FigureRow> {
  reinsurers.filter(it => year.owed_by(it.id, position) > 0).map(it => FigureRow {
    id: it.id,
    title: it.name,
    figures: [
      year.owed_by(it.id, position),
      year.premium_due(it.id, position),
      year.net(it.id, position),
    ],
  })
}
