// A participant's first screen, with a card for each program that they take part in.
import ../../share/statement { Statement }
import ../../src/home { Holdings }
import ./format
import ./limit_meter { LimitMeter }

pub view StatementList(holdings: Holdings) {
  live shows_net = holdings.statements.any(own => own.has_premium())

  <title>"Statements"</title>
  <header>
    <hgroup>
      <h1>{holdings.reinsurer}</h1>
      <p>"What you owe under each program, on the latest estimates."</p>
    </hgroup>
  </header>
  if holdings.statements.is_empty() {
    <p class="empty">"{holdings.reinsurer} has no share in any program yet."</p>
  }
  <ul class="cards">
    for own in holdings.statements {
      <StatementCard own={own} reinsurer_id={holdings.reinsurer_id} shows_net={@shows_net}/>
    }
  </ul>
}

view StatementCard(own: Statement, reinsurer_id: Text, shows_net: Bool) {
  live currency = own.details.currency

  <li class="card stack">
    <hgroup>
      <h2>
        <a href="/programs/{own.program_id}/statements/{reinsurer_id}">{own.details.title()}</a>
      </h2>
      <p>{format.period(own.details)}</p>
    </hgroup>
    <LimitMeter label="Your cover" used={own.owed()} left={own.could_still_owe()}/>
    <dl class="figures">
      <div><dt>"Owed"</dt><dd>{format.money(own.owed(), @currency)}</dd></div>
      if shows_net {
        <div><dt>"Net"</dt><dd>{format.money(own.net(), @currency)}</dd></div>
      }
      <div>
        <dt>"Could still be added"</dt><dd>{format.money(own.could_still_owe(), @currency)}</dd>
      </div>
    </dl>
  </li>
}
