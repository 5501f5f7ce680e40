// One program, as the analysts see it.
import calls
import icons { Icon }
import router
import widgets/dialog
import widgets/menus
import ../../share/program { Program }
import ../../src/account
import ../../src/programs
import ./format
import ./layout { Shell }
import ./program_forms { EditProgramDialog }

view ProgramScreen(id: Text) at "/programs/{id}" in Shell {
  live program = await Server.programs.get(id)
  live me = await Server.account.me()
  live details = @program.details

  <title>{@details.title()}</title>
  <header>
    <hgroup>
      <h1>{@details.title()}</h1>
      <p>"{format.period(@details)} · {@details.currency.code}"</p>
    </hgroup>
    if @me.may.has(:change_terms) { <ProgramMenu program={@program}/> }
  </header>
}

view ProgramMenu(program: Program) {
  live decision = calls.deciding_on(program)
  var is_editing = false

  action delete() {
    skip if running

    question = "Delete {program.details.title()} and its layers?"
    if await dialog.confirm(question, accept: "Delete", is_destructive: true) {
      await Server.programs.delete(@decision.seen)
      router.push("/")
    }
  }

  <menus.Menu class="icon" aria-label="Program settings">
    view label() { <Icon name={icons.ellipsis}/> }
    <menus.MenuItem on.click={@is_editing = true}>"Edit program"</menus.MenuItem>
    <menus.MenuItem on.click={delete()}>"Delete program"</menus.MenuItem>
  </menus.Menu>
  if @is_editing {
    <EditProgramDialog program={program} on.close={@is_editing = false}/>
  }
}
