// What each reinsurer owes for each storm, with a link to its statement.
import ../../share/program { Program }
import ../../share/statement { Statement }
import ../../share/year { Year }
import ../../src/reinsurers { Reinsurer }
import ../../src/statements { Addressed }
import ./download { DownloadButton }
import ./figure_table { FigureRow, FigureTable }

table Measure | label: Str               | heading: Str {
  owed        | "Participants"           | "What each owes"
  premium     | "Reinstatement premiums" | "The reinstatement premium that each is due"
  net         | "Net"                    | "Net of reinstatement premiums"
}

pub view ParticipantsTab(program: Program, reinsurers: List<Reinsurer>) {
  live year = program.run()
  live taking_part = reinsurers.filter(it => program.reinsurer_ids().has(it.id))
  live all_statements =
    @taking_part.map(it => Addressed { reinsurer: it.name, statement: Statement(program, it.id) })

  <div class="row">
    <p class="muted">"Open a reinsurer to see its statement, just as its own people do."</p>
    <DownloadButton class="end" name={program.details.title()} of={@all_statements}/>
  </div>
  for measure in Measure.all if measure is :owed or program.has_premium() {
    if program.has_premium() { <h2>{measure.heading}</h2> }
    <FigureTable
      label={measure.label}
      rows_heading="Reinsurer"
      headings={[Text("For the year")] + @year.storms.map(storm => Text(storm.name))}
      rows={@taking_part.map(it => row_for(it, @year, measure))}
      currency={program.details.currency}
      empty="No reinsurer has a share of a layer yet."
      links_under="/programs/{program.id}/statements"
    />
  }
}

fn row_for(reinsurer: Reinsurer, year: Year, measure: Measure) -> FigureRow {
  figures = List.filled_by(year.storms.size, position => match measure {
    :owed => year.owed_by(reinsurer.id, position)
    :premium => year.premium_due(reinsurer.id, position)
    :net => year.net(reinsurer.id, position)
  })

  layer_count = year.covers.count(cover => cover.layer.share_of(reinsurer.id) > 0)
  FigureRow {
    id: reinsurer.id,
    title: reinsurer.name,
    note: "In {layer_count.with_noun("layer", "layers")}",
    figures: [figures.sum()] + figures,
  }
}
