// A program's year at a glance, with its storms in date order.
import locale
import ../../share/names
import ../../share/program { Program }
import ../../share/storms { Storm }
import ../../share/year { Year }
import ./figure_table { FigureRow, FigureTable }
import ./format
import ./premium_sections { CostFigures }
import ./tower_chart { TowerChart }

pub view StormsTab(program: Program) {
  live year = program.run()
  live currency = program.details.currency
  live withdrawn = program.storms.filter(storm => storm.is_withdrawn)

  <dl class="stats">
    <div>
      <dt>"Loss from {@year.storms.size.with_noun("storm", "storms")}"</dt>
      <dd>{format.money(@year.total_loss(), @currency)}</dd>
    </div>
    <div><dt>"Reinsurers owe"</dt><dd>{format.money(@year.total_ceded(), @currency)}</dd></div>
    <div><dt>"Insurer keeps"</dt><dd>{format.money(@year.total_retained(), @currency)}</dd></div>
    if program.has_premium() {
      <CostFigures
        premiums={@year.total(position => @year.premium_paid(position))}
        cost={@year.total(position => @year.cost(position))}
        currency={@currency}
      />
    }
    <div>
      <dt>"Annual limits left"</dt>
      <dd>{format.money(@year.covers.sum(cover => cover.left()), @currency)}</dd>
    </div>
  </dl>
  if not @year.storms.is_empty() or not @year.covers.is_empty() {
    <TowerChart year={@year} currency={@currency}/>
  }
  <section>
    <hgroup>
      <h2>"Storms in date order"</h2>
      <p>"Under each layer is what its reinsurers owe."</p>
    </hgroup>
    <FigureTable
      label="Storms"
      rows_heading="Storm"
      headings={headings_for(@year, program.has_premium())}
      rows={rows_for(@year, program.has_premium())}
      currency={@currency}
      empty="No storms have been entered yet."
      links_under="/programs/{program.id}/storms"
    />
    if not @withdrawn.is_empty() {
      <p class="row muted withdrawn">
        "Withdrawn, and not counted:"
        for storm in @withdrawn {
          <a href="/programs/{program.id}/storms/{storm.id}">{link_text(storm)}</a>
        }
      </p>
    }
  </section>
}

// An earlier release may have saved a blank name, which would leave nothing to click.
fn link_text(storm: Storm) -> Text {
  if names.is_blank(storm.name) { "Unnamed storm" } else { storm.name }
}

fn headings_for(year: Year, has_premium: Bool) -> List<Text> {
  var headings: List<Text> = ["Loss"]
  for cover in year.covers { headings.push(cover.layer.name) }
  headings += ["Reinsurers owe", "Insurer keeps"]
  if has_premium { headings += ["Reinstatement premiums", "Insurer's cost"] }
  headings
}

fn rows_for(year: Year, has_premium: Bool) -> List<FigureRow> {
  var rows = List<FigureRow>()
  for position, storm in year.storms {
    var figures: List<Int> = [storm.loss]
    for cover in year.covers { figures.push(cover.layer.ceded(cover.payments[position])) }
    figures += [year.ceded(position), year.retained(position)]
    if has_premium {
      figures += [year.premium_paid(position), year.cost(position)]
    }

    rows.push(FigureRow {
      id: storm.id,
      title: link_text(storm),
      note: locale.date(storm.date),
      figures,
    })
  }

  rows
}
