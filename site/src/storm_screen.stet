// One storm: who bears it, a form to revise it, and how it has changed.
import calls
import editing { Draft }
import locale
import widgets/dialog
import widgets/toasts
import ../../share/estimate { Revision }
import ../../share/program { Program }
import ../../share/storms { Storm }
import ../../src/estimates
import ../../src/programs
import ../../src/reinsurers { Reinsurer }
import ./division_table { DivisionTable }
import ./estimate_fields { EstimateFields, NoteField }
import ./format
import ./history_list { HistoryList }
import ./layout { BackLink, Shell }
import ./premium_sections { StormPremiums }
import ./preview { Preview }

view StormScreen(id: Text, storm_id: Text) at "/programs/{id}/storms/{storm_id}" in Shell {
  live program = await Server.programs.get(id)
  live everyone = await Server.reinsurers.list()

  if @program.storms.first_where(it => it.id == storm_id) is some(storm) {
    <StormDetail key={storm.id} program={@program} storm={storm} reinsurers={@everyone}/>
  } else {
    <h1>"There's no such storm."</h1>
  }
}

view StormDetail(program: Program, storm: Storm, reinsurers: List<Reinsurer>) {
  live year = program.run()
  live currency = program.details.currency

  <title>{storm.name}</title>
  <header>
    <hgroup>
      <BackLink href="/programs/{program.id}">{program.details.title()}</BackLink>
      <h1>{storm.name}</h1>
      <p>
        "{locale.date(storm.date)} · Estimated at {format.money(storm.loss, @currency)} · Revision {storm.revision}"
      </p>
    </hgroup>
    <WithdrawButton program_id={program.id} storm={storm}/>
  </header>
  if @year.position_of(storm.id) is some(position) {
    <section>
      <h2>"Who bears it"</h2>
      <DivisionTable year={@year} position={position} reinsurers={reinsurers} currency={@currency}/>
    </section>
    if program.has_premium() {
      <StormPremiums year={@year} position={position} reinsurers={reinsurers} currency={@currency}/>
    }
    <section>
      <h2>"Revise the estimate"</h2>
      <RevisionForm program={program} storm={storm} reinsurers={reinsurers}/>
    </section>
  } else {
    <p class="alert warning">
      "This storm was withdrawn. Nobody bears it, and it uses up no cover."
    </p>
  }
  <section>
    <h2>"What has changed it"</h2>
    <HistoryList program={program} reinsurers={reinsurers} storm_id={storm.id}/>
  </section>
}

view RevisionForm(program: Program, storm: Storm, reinsurers: List<Reinsurer>) {
  var draft = Draft.of(Revision(storm))

  // After a reload or Back, the page puts typing back into the form that has the same key, where
  // it would pass for a revision of the latest estimate. With this in the key, it's only quoted if
  // the storm has changed. It's a var so that an open form stays, and shows the change itself.
  var opened_at_revision = storm.revision

  <div class="workbench">
    <form
      class="card"
      edits={edit @draft}
      key="{storm.id} {@opened_at_revision}"
      on.submit={
        await Server.estimates.revise(program.id, storm.id, form)
        form.reset()
        toasts.show("The revision was saved.", kind: :success)
      }
    >
      <EstimateFields estimate={edit @draft.estimate} details={program.details}/>
      <NoteField/>
      <footer><button class="primary">"Save revision"</button></footer>
    </form>
    <Preview
      program={program}
      storm={@draft.estimate.value()?.to_storm(storm.id)}
      reinsurers={reinsurers}
    />
  </div>
}

view WithdrawButton(program_id: Text, storm: Storm) {
  live decision = calls.deciding_on(storm)

  action set_withdrawn(is_withdrawn: Bool) {
    skip if running

    (verb, detail) = if is_withdrawn {
      ("Withdraw", "The cover that it uses goes to later storms. You can restore it afterward.")
    } else {
      ("Restore", "It will use up cover again, ahead of later storms.")
    }

    if await dialog.confirm("{verb} {storm.name}?", detail: detail, accept: "{verb} it") {
      await Server.estimates.set_withdrawn(program_id, @decision.seen, is_withdrawn)
    }
  }

  <button on.click={set_withdrawn(not storm.is_withdrawn)}>
    if storm.is_withdrawn { "Restore" } else { "Withdraw" }
  </button>
}
