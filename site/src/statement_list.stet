// A participant's first screen, with a card for each program that they take part in.
import ../../share/statement { Statement }
import ../../src/home { OwnStatements }
import ./format
import ./limit_meter { LimitMeter }

pub view StatementList(own: OwnStatements) {
  live shows_net = own.statements.any(statement => statement.has_premium())

  <title>"Statements"</title>
  <header>
    <hgroup>
      <h1>{own.reinsurer}</h1>
      <p>"What you owe under each program, on the latest estimates."</p>
    </hgroup>
  </header>
  if own.statements.is_empty() {
    <p class="empty">"{own.reinsurer} has no share in any program yet."</p>
  }
  <ul class="cards">
    for statement in own.statements {
      <StatementCard statement={statement} reinsurer_id={own.reinsurer_id} shows_net={@shows_net}/>
    }
  </ul>
}

view StatementCard(statement: Statement, reinsurer_id: Text, shows_net: Bool) {
  live currency = statement.details.currency

  <li class="card stack">
    <hgroup>
      <h2>
        <a href="/programs/{statement.program_id}/statements/{reinsurer_id}">
          {statement.details.title()}
        </a>
      </h2>
      <p>{format.period(statement.details)}</p>
    </hgroup>
    <LimitMeter label="Your cover" used={statement.owed()} left={statement.could_still_owe()}/>
    <dl class="figures">
      <div><dt>"Owed"</dt><dd>{format.money(statement.owed(), @currency)}</dd></div>
      if shows_net {
        <div><dt>"Net"</dt><dd>{format.money(statement.net(), @currency)}</dd></div>
      }
      <div>
        <dt>"Could still be added"</dt>
        <dd>{format.money(statement.could_still_owe(), @currency)}</dd>
      </div>
    </dl>
  </li>
}
