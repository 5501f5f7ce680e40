// One program, as the analysts see it.
import calls
import icons { Icon }
import router
import widgets/dialog
import widgets/menus
import widgets/tabs
import ../../share/program { Program }
import ../../src/account
import ../../src/programs
import ../../src/reinsurers
import ./format
import ./history_list { HistoryList }
import ./layers_tab { LayersTab }
import ./layout { Shell }
import ./participants_tab { ParticipantsTab }
import ./program_forms { EditProgramDialog }
import ./storms_tab { StormsTab }

table Tab      | label: Str {
  storms       | "Storms"
  participants | "Participants"
  layers       | "Layers"
  history      | "History"
}

view ProgramScreen(id: Text, edit tab: Tab = :storms) at "/programs/{id}" in Shell {
  live program = await Server.programs.get(id)
  live everyone = await Server.reinsurers.list()
  live me = await Server.account.me()
  live details = @program.details

  <title>{@details.title()}</title>
  <header>
    <hgroup>
      <h1>{@details.title()}</h1>
      <p>"{format.period(@details)} · {@details.currency.code}"</p>
    </hgroup>
    <a class="button primary" href="/programs/{id}/new-storm">
      <Icon name={icons.plus}/>"Enter a storm"
    </a>
    if @me.may.has(:change_terms) { <ProgramMenu program={@program}/> }
  </header>
  <tabs.Tabs
    id="program"
    aria-label="Parts of the program"
    items={Tab.all}
    selected={@tab}
    on.select={@tab = value}
  >
    view label(item) { {item.label} }
  </tabs.Tabs>
  <tabs.Panel id="program" class="stack">
    match @tab {
      :storms => <StormsTab program={@program}/>
      :history => <HistoryList program={@program} reinsurers={@everyone}/>
      :participants => <ParticipantsTab program={@program} reinsurers={@everyone}/>
      :layers => <LayersTab
        program={@program}
        reinsurers={@everyone}
        may_edit={@me.may.has(:change_terms)}
      />
    }
  </tabs.Panel>
}

view ProgramMenu(program: Program) {
  live decision = calls.deciding_on(program)
  var is_editing = false

  action delete() {
    skip if running

    question = "Delete {program.details.title()} and its layers?"
    if await dialog.confirm(question, accept: "Delete", is_destructive: true) {
      await Server.programs.delete(@decision.seen)
      router.push("/")
    }
  }

  <menus.Menu class="icon" aria-label="Program settings">
    view label() { <Icon name={icons.ellipsis}/> }
    <menus.MenuItem on.click={@is_editing = true}>"Edit program"</menus.MenuItem>
    if program.storms.is_empty() {
      <menus.MenuItem on.click={delete()}>"Delete program"</menus.MenuItem>
    }
  </menus.Menu>
  if @is_editing {
    <EditProgramDialog program={program} on.close={@is_editing = false}/>
  }
}
