// The dialogs in which a lead sets up a program, and corrects its details.
import editing { Draft }
import router
import ../../share/money { Currency }
import ../../share/program { Details, Program }
import ../../src/programs
import ./layout { Field, FormButtons, FormDialog }

pub view NewProgramDialog(earlier: List<Program>, on.close) {
  var draft = Draft<Details>.blank()

  fn choose_source(id: Str) {
    source = earlier.first_where(it => it.id == id) else return
    @draft.currency.set(source.details.currency)
  }

  <FormDialog aria-label="New program" on.close={on.close()}>
    <h2>"New program"</h2>
    <form
      edits={edit @draft}
      key={1}
      on.submit={
        id = await Server.programs.create(form)
        form.reset()
        router.push("/programs/{id}?tab=layers")
      }
    >
      <DetailsFields details={edit @draft}/>
      if not earlier.is_empty() {
        <label>
          "Start with the layers of"
          <select name="renews" on.change={choose_source(value)}>
            <option value="">"No other program"</option>
            for program in earlier {
              <option value={program.id}>{program.details.title()}</option>
            }
          </select>
        </label>
      }
      <FormButtons label="Create program" on.cancel={on.close()}/>
    </form>
  </FormDialog>
}

pub view EditProgramDialog(program: Program, on.close) {
  var draft = Draft.of(program.details)

  <FormDialog aria-label="Edit program" on.close={on.close()}>
    <h2>"Edit program"</h2>
    <form
      edits={edit @draft}
      key={program.id}
      on.submit={
        await Server.programs.update(program.id, form)
        on.close()
      }
    >
      <DetailsFields details={edit @draft}/>
      <FormButtons label="Save" on.cancel={on.close()}/>
    </form>
  </FormDialog>
}

view DetailsFields(edit details: Draft<Details>) {
  <Field label="Insurer" value={edit @details.insurer} required autofocus/>
  <Field
    label="Program name"
    value={edit @details.name}
    placeholder="Property catastrophe"
    required
  />
  <div class="field-row">
    <Field label="First day of cover" type="date" value={edit @details.first_day} required/>
    <label>
      "Currency"
      <select value={edit @details.currency}>
        for currency in Currency.all { <option value={currency.name}>{currency.code}</option> }
      </select>
    </label>
  </div>
}
