// The dialogs in which a lead sets up a program, and corrects its details.
import editing { Draft }
import router
import ../../share/money { Currency }
import ../../share/names
import ../../share/program { Details, Program }
import ../../src/programs
import ./layout { Field, FormButtons, FormDialog }

pub view NewProgramDialog(earlier: List<Program>, on.close) {
  var draft = Draft<Details>.blank()
  var source_id = ""
  live source = earlier.first_where(it => it.id == @source_id)?.details

  <FormDialog aria-label="New program" on.close={on.close()}>
    <h2>"New program"</h2>
    <form
      edits={edit @draft}
      key={1}
      on.submit={
        id = await Server.programs.create(form)
        form.reset()
        router.push("/programs/{id}?tab=layers")
      }
    >
      <DetailsFields details={edit @draft}/>
      if not earlier.is_empty() {
        <div class="hinted">
          <label>
            "Start with the layers of"
            <select
              name="renews"
              value={edit @source_id}
              on.change={if @source is some(source) { @draft.currency.set(source.currency) }}
            >
              <option value="">"No other program"</option>
              for program in earlier {
                <option value={program.id}>{program.details.title()}</option>
              }
            </select>
          </label>
          <small class="muted" role="status">
            if @source is some(source)
                and @draft.insurer.value() is some(insurer)
                and not names.are_alike(insurer, source.insurer) {
              "Shares won't be copied, because that's another insurer's program."
            }
          </small>
          <small class="muted" role="status">
            if @source is not none {
              "Premiums won't be copied, because they're agreed afresh each year."
            }
          </small>
        </div>
      }
      <FormButtons label="Create program" on.cancel={on.close()}/>
    </form>
  </FormDialog>
}

pub view EditProgramDialog(program: Program, on.close) {
  var draft = Draft.of(program.details)

  <FormDialog aria-label="Edit program" on.close={on.close()}>
    <h2>"Edit program"</h2>
    <form
      edits={edit @draft}
      key={program.id}
      on.submit={
        await Server.programs.update(program.id, form)
        on.close()
      }
    >
      <DetailsFields details={edit @draft}/>
      <FormButtons label="Save" on.cancel={on.close()}/>
    </form>
  </FormDialog>
}

view DetailsFields(edit details: Draft<Details>) {
  <Field label="Insurer" value={edit @details.insurer} required autofocus/>
  <Field
    label="Program name"
    value={edit @details.name}
    placeholder="Property catastrophe"
    required
  />
  <div class="field-row">
    <Field label="First day of cover" type="date" value={edit @details.first_day} required/>
    <label>
      "Currency"
      <select value={edit @details.currency}>
        for currency in Currency.all { <option value={currency.name}>{currency.code}</option> }
      </select>
    </label>
  </div>
}
