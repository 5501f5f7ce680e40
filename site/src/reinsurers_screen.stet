// The list of reinsurers and what each owes, which a lead adds to.
import editing { Draft }
import ../../src/account
import ../../src/reinsurers { Reinsurer }
import ./format
import ./layout { Shell }

view ReinsurersScreen() at "/reinsurers" in Shell {
  live everyone = await Server.reinsurers.list()
  live me = await Server.account.me()
  live may_edit = @me.may.has(:change_terms)

  <title>"Reinsurers"</title>
  <header>
    <hgroup>
      <h1>"Reinsurers"</h1>
      <p>"The companies that can take a share of a layer, and what each owes."</p>
    </hgroup>
  </header>
  <div class="stack reinsurers">
    if @may_edit { <NewReinsurerForm/> }
    if @everyone.is_empty() {
      <p class="empty">"There are no reinsurers yet."</p>
    }
    <ul class="list">
      for reinsurer in @everyone {
        <ReinsurerRow reinsurer={reinsurer} may_edit={@may_edit}/>
      }
    </ul>
  </div>
}

view NewReinsurerForm() {
  <form
    class="row"
    on.submit={
      _ = await Server.reinsurers.add(form)
      form.reset()
    }
  >
    <div><input name="name" aria-label="New reinsurer" placeholder="New reinsurer" required/></div>
    <button class="primary">"Add"</button>
  </form>
}

view ReinsurerRow(reinsurer: Reinsurer, may_edit: Bool) {
  var is_renaming = false

  <li tabindex="-1">
    if @is_renaming {
      <RenameForm reinsurer={reinsurer} on.close={@is_renaming = false}/>
    } else {
      <div><strong>{reinsurer.name}</strong><HoldingLinks reinsurer_id={reinsurer.id}/></div>
      if may_edit {
        <button
          class="ghost small"
          aria-label="Rename {reinsurer.name}"
          on.click={@is_renaming = true}
        >
          "Rename"
        </button>
      }
    }
  </li>
}

view HoldingLinks(reinsurer_id: Text) {
  live found = Server.reinsurers.holdings(reinsurer_id)

  holdings = @found else return

  if holdings.is_empty() { <small>"No share in any program"</small> }
  for holding in holdings {
    <small class="holding">
      <a href="/programs/{holding.program_id}/statements/{reinsurer_id}">
        {holding.details.title()}
      </a>
      <span class="number">"Owes {format.money(holding.owed, holding.details.currency)}"</span>
    </small>
  }
}

view RenameForm(reinsurer: Reinsurer, on.close) {
  var draft = Draft.of(reinsurer.name)

  <form
    class="row"
    edits={edit @draft}
    key={reinsurer.id}
    on.submit={
      await Server.reinsurers.rename(reinsurer.id, form)
      on.close()
    }
  >
    <div><input aria-label="Name" value={edit @draft} required autofocus/></div>
    <button class="primary">"Save"</button>
    <button type="button" on.click={on.close()}>"Cancel"</button>
  </form>
}
