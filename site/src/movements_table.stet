// What a change moves: a row for each party, and a column for each storm that it affects.
import locale
import ../../share/money { Currency }
import ../../share/movements { Movement, Party }
import ../../src/reinsurers { Reinsurer }
import ./figure_table { FigureRow, FigureTable }
import ./format

pub view MovementsTable(
  label: Str,
  moved: List<Movement>,
  reinsurers: List<Reinsurer>,
  currency: Currency,
) {
  live by_storm = moved.group_by(it => it.storm_id).values()
  live names = @by_storm.map(group => Text(group[0].storm_name))

  <FigureTable
    label={label}
    rows_heading="Borne by"
    headings={if @names.size > 1 { @names + ["For the year"] } else { @names }}
    rows={rows_for(@by_storm, reinsurers)}
    currency={currency}
    total_label="Change in loss"
    changes_from={0}
  />
}

fn rows_for(by_storm: [List<Movement>], reinsurers: [Reinsurer]) -> List<FigureRow> {
  var rows = reinsurers.map(it => FigureRow {
    id: it.id,
    title: it.name,
    figures: figures_for(:reinsurer(it.id), by_storm),
  })

  rows.push(FigureRow {
    id: "insurer",
    title: "The insurer",
    figures: figures_for(:insurer, by_storm),
  })

  rows.filter(row => row.figures.any(figure => figure != 0))
}

fn figures_for(party: Party, by_storm: [List<Movement>]) -> List<Int> {
  figures = by_storm.map(group => group.filter(it => it.party == party).sum(it => it.amount()))
  if figures.size > 1 { figures + [figures.sum()] } else { figures }
}

// Says what a change does to the reinsurers as a whole, and which other storms it reaches.
// `storm_id` is the storm that was changed, if one was.
pub fn summary(moved: [Movement], storm_id: Str?, currency: Currency) -> Text {
  ceded = moved.filter(it => it.party != :insurer).sum(it => it.amount())
  total = if ceded == 0 {
    "The reinsurers' total doesn't change."
  } else {
    "Reinsurers owe {format.more_or_less(ceded, currency)}."
  }

  others = moved.filter(it => it.storm_id != storm_id).group_by(it => it.storm_id).values()
  if storm_id is none or others.is_empty() { return total }
  "{total} Who bears {locale.list(others.map(group => Text(group[0].storm_name)))} changes as a result."
}
