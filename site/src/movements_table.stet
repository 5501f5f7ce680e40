// What a change moves. The loss has a row for each party, and a column for each storm that it
// affects. Reinstatement premiums come after it, in a table of their own.
import ../../share/money { Currency }
import ../../share/movements { Movement, Party }
import ../../src/reinsurers { Reinsurer }
import ./effects { knocked_on, losses_in, premiums_in }
import ./figure_table { FigureRow, FigureTable }
import ./format
import ./premium_changes { PremiumChanges }

// `storm_id` is the storm that was changed, if one was.
pub view MovementsTable(
  label: Str,
  moved: List<Movement>,
  storm_id: Text?,
  reinsurers: List<Reinsurer>,
  currency: Currency,
) {
  live premiums = premiums_in(moved)
  live by_storm = losses_in(moved).group_by(it => it.storm_id).values()
  live names = @by_storm.map(group => Text(group[0].storm_name))

  if not @by_storm.is_empty() {
    <FigureTable
      label={label}
      rows_heading="Borne by"
      headings={if @names.size > 1 { @names + ["For the year"] } else { @names }}
      rows={rows_for(@by_storm, reinsurers)}
      currency={currency}
      total_label="Change in loss"
      changes_from={0}
    />
  }
  if not @premiums.is_empty() {
    <PremiumChanges
      label={label}
      rows={@premiums.map(it => premium_row(it, storm_id, reinsurers, currency))}
      currency={currency}
    />
  }
}

fn premium_row(
  movement: Movement,
  storm_id: Str?,
  reinsurers: [Reinsurer],
  currency: Currency,
) -> FigureRow {
  (party_id, whose, verb) = match movement.party {
    :insurer => (Text("insurer"), Text("Paid by the insurer"), "Keeps")
    :reinsurer(id) => (Text(id), "Due to {format.reinsurer_name(reinsurers, id)}", "Owes")
  }

  (before, after) =
    (format.money(movement.before, currency), format.money(movement.after, currency))
  loss = if movement.loss_change() == 0 {
    "{verb} {after}, as before"
  } else {
    "{verb} {before} → {after}"
  }

  FigureRow {
    id: "{movement.storm_id} {party_id}",
    title: "{movement.storm_name} · {whose}",
    note: if movement.is_knock_on(storm_id) { "Knock-on effect · {loss}" } else { loss },
    figures: [movement.premium_before, movement.premium_after, movement.premium_change()],
  }
}

fn rows_for(by_storm: [List<Movement>], reinsurers: [Reinsurer]) -> List<FigureRow> {
  var rows = reinsurers.map(it => FigureRow {
    id: it.id,
    title: it.name,
    figures: figures_for(:reinsurer(it.id), by_storm),
  })

  rows.push(FigureRow {
    id: "insurer",
    title: "The insurer",
    figures: figures_for(:insurer, by_storm),
  })

  rows.filter(row => row.figures.any(figure => figure != 0))
}

fn figures_for(party: Party, by_storm: [List<Movement>]) -> List<Int> {
  figures = by_storm.map(group => group.filter(it => it.party == party).sum(it => it.loss_change()))
  if figures.size > 1 { figures + [figures.sum()] } else { figures }
}

// Says what a change does to the reinsurers as a whole, and which other storms it reaches.
pub fn summary(moved: [Movement], storm_id: Str?, currency: Currency) -> Text {
  (loss, premiums) = (loss_summary(losses_in(moved), storm_id, currency), premiums_in(moved))
  if premiums.is_empty() { loss } else { "{loss} {premium_summary(premiums, storm_id, currency)}" }
}

fn loss_summary(moved: [Movement], storm_id: Str?, currency: Currency) -> Text {
  if moved.is_empty() { return "Nobody's part of a loss changes." }
  ceded = moved.filter(it => it.party != :insurer).sum(it => it.loss_change())
  total = if ceded == 0 {
    "The reinsurers' total doesn't change."
  } else {
    "Reinsurers owe {format.more_or_less(ceded, currency)}."
  }

  others = other_storms(moved, storm_id) else return total
  "{total} Who bears {others} changes as a result."
}

fn premium_summary(moved: [Movement], storm_id: Str?, currency: Currency) -> Text {
  due = moved.filter(it => it.party != :insurer).sum(it => it.premium_change())
  total = if due == 0 {
    "Reinstatement premiums come to the same in all."
  } else {
    "Reinsurers are due {format.more_or_less(due, currency)} in reinstatement premiums."
  }

  others = other_storms(moved, storm_id) else return total
  "{total} Those for {others} change as a result."
}

// Several parties' movements may be for one storm, which is named only once.
fn other_storms(moved: [Movement], storm_id: Str?) -> Text? {
  knocked_on(moved.group_by(it => it.storm_id).values().map(group => group[0].to_shift(storm_id)))
}
