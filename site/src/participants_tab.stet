// What each reinsurer owes for each storm, with a link to its statement.
import ../../share/program { Program }
import ../../share/statement { Statement }
import ../../share/year { Year }
import ../../src/reinsurers { Reinsurer }
import ../../src/statements { Addressed }
import ./download { DownloadButton }
import ./figure_table { FigureRow, FigureTable }

pub view ParticipantsTab(program: Program, reinsurers: List<Reinsurer>) {
  live year = program.run()
  live taking_part = reinsurers.filter(it => program.reinsurer_ids().has(it.id))
  live all_statements =
    @taking_part.map(it => Addressed { reinsurer: it.name, statement: Statement(program, it.id) })

  <div class="row">
    <p class="muted">"Open a reinsurer to see its statement, just as its own people do."</p>
    <DownloadButton class="end" name={program.details.title()} of={@all_statements}/>
  </div>
  <FigureTable
    label="Participants"
    rows_heading="Reinsurer"
    headings={[Text("For the year")] + @year.storms.map(storm => Text(storm.name))}
    rows={@taking_part.map(it => row_for(it, @year))}
    currency={program.details.currency}
    empty="No reinsurer has a share of a layer yet."
    links_under="/programs/{program.id}/statements"
  />
}

fn row_for(reinsurer: Reinsurer, year: Year) -> FigureRow {
  owed = List.filled_by(year.storms.size, position => year.owed_by(reinsurer.id, position))
  layer_count = year.covers.count(cover => cover.layer.share_of(reinsurer.id) > 0)
  FigureRow {
    id: reinsurer.id,
    title: reinsurer.name,
    note: "In {layer_count.with_noun("layer", "layers")}",
    figures: [owed.sum()] + owed,
  }
}
