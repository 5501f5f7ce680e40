// Where an analyst enters a storm's first estimate.
import editing { Draft }
import router
import ../../share/estimate { Estimate }
import ../../src/estimates
import ../../src/programs
import ../../src/reinsurers
import ./estimate_fields { EstimateFields, NoteField }
import ./layout { BackLink, FormButtons, Shell }
import ./preview { Preview }

view NewStormScreen(id: Text) at "/programs/{id}/new-storm" in Shell {
  live program = await Server.programs.get(id)
  live everyone = await Server.reinsurers.list()
  var draft = Draft<Estimate>.blank()

  <title>"Enter a storm"</title>
  <header>
    <hgroup>
      <BackLink href="/programs/{id}">{@program.details.title()}</BackLink>
      <h1>"Enter a storm"</h1>
    </hgroup>
  </header>
  <div class="workbench">
    <form
      class="card"
      edits={edit @draft}
      key={id}
      on.submit={
        _ = await Server.estimates.enter(id, form)
        form.reset()
        router.push("/programs/{id}")
      }
    >
      <EstimateFields estimate={edit @draft} details={@program.details}/>
      <NoteField/>
      <FormButtons label="Save storm" on.cancel={router.push("/programs/{id}")}/>
    </form>
    <Preview program={@program} storm={@draft.value()?.to_storm("new")} reinsurers={@everyone}/>
  </div>
}
