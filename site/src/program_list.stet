// The analysts' list of programs.
import icons { Icon }
import ../../share/program { Program }
import ./format
import ./limit_meter { LimitMeter }
import ./program_forms { NewProgramDialog }

pub view ProgramList(programs: List<Program>, may_add: Bool) {
  var is_adding = false

  <title>"Programs"</title>
  <header>
    <hgroup>
      <h1>"Programs"</h1>
      <p>"Each is one insurer's layers for one year."</p>
    </hgroup>
    if may_add {
      <button class="primary" on.click={@is_adding = true}>
        <Icon name={icons.plus}/>"New program"
      </button>
    }
  </header>
  if programs.is_empty() {
    <p class="empty">
      "There are no programs yet. A lead analyst sets one up, and then adds its layers."
    </p>
  }
  <ul class="cards">
    for program in programs { <ProgramCard program={program}/> }
  </ul>
  if @is_adding {
    <NewProgramDialog earlier={programs} on.close={@is_adding = false}/>
  }
}

view ProgramCard(program: Program) {
  live year = program.run()
  live currency = program.details.currency

  <li class="card stack">
    <hgroup>
      <h2><a href="/programs/{program.id}">{program.details.title()}</a></h2>
      <p>{format.period(program.details)}</p>
    </hgroup>
    <dl class="figures">
      <div>
        <dt>"Loss from {@year.storms.size.with_noun("storm", "storms")}"</dt>
        <dd>{format.money(@year.total_loss(), @currency)}</dd>
      </div>
      <div><dt>"Reinsurers owe"</dt><dd>{format.money(@year.total_ceded(), @currency)}</dd></div>
      <div><dt>"Insurer keeps"</dt><dd>{format.money(@year.total_retained(), @currency)}</dd></div>
    </dl>
    <div class="meters">
      for cover in @year.covers key cover.layer.id {
        <div>
          <LimitMeter
            label="{cover.layer.name}'s annual limit"
            used={cover.used()}
            left={cover.left()}
          />
          <small class="muted">{cover.layer.name}</small>
        </div>
      }
    </div>
  </li>
}
