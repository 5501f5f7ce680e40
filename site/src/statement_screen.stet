// What one reinsurer owes under a program. The analysts see just what its own people do.
import locale
import ../../share/money { Currency }
import ../../share/statement { Stake, Statement }
import ../../src/account
import ../../src/statements
import ./download { DownloadButton }
import ./figure_table { FigureRow, FigureTable }
import ./format
import ./layout { BackLink, Shell }
import ./limit_meter { LimitMeter }
import ./notice_list { NoticeList }

view StatementScreen(
  id: Text,
  reinsurer_id: Text,
) at "/programs/{id}/statements/{reinsurer_id}" in Shell {
  live addressed = await Server.statements.get(reinsurer_id, id)
  live me = await Server.account.me()
  live own = @addressed.statement
  live currency = @own.details.currency

  <title>"{@addressed.reinsurer} · {@own.details.title()}"</title>
  <header>
    <hgroup>
      if @me.may.has(:see_programs) {
        <BackLink href="/programs/{id}?tab=participants">"All participants"</BackLink>
      } else {
        <BackLink href="/">"All statements"</BackLink>
      }
      <h1>{@own.details.title()}</h1>
      <p>"Statement for {@addressed.reinsurer} · {format.period(@own.details)}"</p>
    </hgroup>
    <DownloadButton name="{@addressed.reinsurer} · {@own.details.title()}" of={[@addressed]}/>
  </header>
  <dl class="stats">
    <div><dt>"Owed so far"</dt><dd>{format.money(@own.owed(), @currency)}</dd></div>
    if @own.has_premium() {
      <NetFigures premium_due={@own.premium_due()} net={@own.net()} currency={@currency}/>
    }
    <div>
      <dt>"Could still be added"</dt>
      <dd>{format.money(@own.could_still_owe(), @currency)}</dd>
    </div>
    <div><dt>"Storms in your layers"</dt><dd>"{@own.events.size}"</dd></div>
  </dl>
  if @own.stakes.is_empty() {
    <p class="alert">"{@addressed.reinsurer} no longer has a share in this program."</p>
  } else {
    <section>
      <h2>"Your layers"</h2>
      <ul class="stakes">
        for stake in @own.stakes {
          <StakeCard stake={stake} shows_premium={@own.has_premium()} currency={@currency}/>
        }
      </ul>
    </section>
    <section>
      <h2>"What you owe for each storm"</h2>
      <FigureTable
        label="Owed"
        rows_heading="Storm"
        headings={headings_for(@own)}
        rows={rows_for(@own)}
        currency={@currency}
        empty="No storm has reached your layers."
      />
    </section>
  }
  <section>
    <h2>"How it has changed"</h2>
    <NoticeList
      program_id={id}
      reinsurer_id={reinsurer_id}
      reinsurer={@addressed.reinsurer}
      currency={@currency}
    />
  </section>
}

view NetFigures(premium_due: Int, net: Int, currency: Currency) {
  <div><dt>"Reinstatement premium"</dt><dd>{format.money(premium_due, currency)}</dd></div>
  <div><dt>"Net"</dt><dd>{format.money(net, currency)}</dd></div>
}

view StakeCard(stake: Stake, shows_premium: Bool, currency: Currency) {
  <li class="card stack">
    <hgroup>
      <h3>"{format.percent(stake.percent)} of {stake.name}"</h3>
      <p>
        "{format.band(stake.bottom, stake.top, currency)}, up to {format.short_money(stake.annual_limit, currency)} a year"
      </p>
      if shows_premium {
        <p>{format.reinstatement_terms(stake.reinstatement, currency)}</p>
      }
    </hgroup>
    <LimitMeter
      label="{stake.name}'s annual limit"
      used={stake.owed()}
      left={stake.could_still_owe}
    />
    <dl class="figures">
      <div><dt>"Owed"</dt><dd>{format.money(stake.owed(), currency)}</dd></div>
      if shows_premium {
        <NetFigures premium_due={stake.premium_due()} net={stake.net()} currency={currency}/>
      }
      <div>
        <dt>"Could still be added"</dt><dd>{format.money(stake.could_still_owe, currency)}</dd>
      </div>
    </dl>
  </li>
}

fn headings_for(own: Statement) -> List<Text> {
  var headings = own.stakes.map(stake => Text(stake.name)) + ["Owed"]
  if own.has_premium() { headings += ["Reinstatement premium", "Net"] }
  headings
}

fn rows_for(own: Statement) -> List<FigureRow> {
  var rows = List<FigureRow>()
  for i, event in own.events {
    owed = own.stakes.map(stake => Int(stake.dues[i].owed))
    capped = own.stakes.filter(stake => stake.dues[i].is_capped).map(stake => Text(stake.name))
    var note = locale.date(event.date)
    if not capped.is_empty() { note += " · Annual limit reached in {locale.list(capped)}" }
    var figures = owed + [owed.sum()]
    if own.has_premium() {
      figures.push(own.stakes.sum(stake => Int(stake.dues[i].premium_due)))
      figures.push(own.stakes.sum(stake => stake.dues[i].net()))
    }

    rows.push(FigureRow { id: event.name, title: event.name, note, figures })
  }

  rows
}
