// Who bears one storm: a column for each layer that it reaches, and rows that add up to its loss.
import ../../share/money { Currency }
import ../../share/year { Cover, Year }
import ../../src/reinsurers { Reinsurer }
import ./figure_table { FigureRow, FigureTable }

pub view DivisionTable(
  year: Year,
  position: Size,
  reinsurers: List<Reinsurer>,
  currency: Currency,
) {
  live loss = year.storms[position].loss
  live reached = year.covers.filter(cover => cover.layer.loss_within(@loss) > 0)

  <FigureTable
    label="Who bears it"
    rows_heading="Borne by"
    headings={@reached.map(cover => Text(cover.layer.name)) + ["Total"]}
    rows={rows_for(@reached, position, @loss, reinsurers)}
    currency={currency}
    total_label="Loss"
    empty="There's no loss to bear."
  />
}

fn rows_for(
  covers: [Cover],
  position: Size,
  loss: money.Amount,
  reinsurers: [Reinsurer],
) -> List<FigureRow> {
  var rows = reinsurers.map(it => FigureRow {
    id: it.id,
    title: it.name,
    figures: with_total(covers.map(cover => Int(cover.owed_by(it.id, position)))),
  })

  unplaced =
    covers.map(cover => cover.payments[position] - cover.layer.ceded(cover.payments[position]))
  over_limit = covers.map(cover => cover.layer.loss_within(loss) - cover.payments[position])
  outside = loss - covers.sum(cover => Int(cover.layer.loss_within(loss)))
  rows.push(kept("Not placed, and rounding", with_total(unplaced)))
  rows.push(kept("Annual limit used up", with_total(over_limit)))
  rows.push(kept("Outside the layers", List.filled(covers.size, 0) + [outside]))
  rows.filter(row => row.figures.any(figure => figure != 0))
}

fn kept(reason: Str, figures: [Int]) -> FigureRow {
  FigureRow { id: reason, title: "The insurer", note: reason, figures }
}

fn with_total(figures: [Int]) -> List<Int> { figures + [figures.sum()] }
