// The first screen, which depends on who is signed in.
import ../../src/account
import ../../src/home
import ./layout { Shell }
import ./program_list { ProgramList }
import ./statement_list { StatementList }

view HomeScreen() at "/" in Shell {
  live start = await Server.home.get()
  live me = await Server.account.me()

  match @start {
    :analyst(programs) => <ProgramList programs={programs} may_add={@me.may.has(:change_terms)}/>
    :participant(own) => <StatementList own={own}/>
    :unattached => {
      <h1>"Welcome, {@me.name}"</h1>
      <p class="empty">
        "Your statements will be here once a lead analyst has said which reinsurer you work for."
      </p>
    }
  }
}
