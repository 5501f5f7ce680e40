// A program's layers and who takes part in each. The highest is drawn first, as in the tower.
import calls
import icons { Icon }
import widgets/dialog
import ../../share/layers { Layer }
import ../../share/program { Program }
import ../../src/layer_terms
import ../../src/reinsurers { Reinsurer }
import ./format
import ./layer_dialogs { EditLayerDialog, NewLayerDialog }

pub view LayersTab(program: Program, reinsurers: List<Reinsurer>, may_edit: Bool) {
  var is_adding = false

  <div class="row">
    <p class="muted">
      "Each layer covers one band of every storm's loss, until its annual limit runs out."
    </p>
    if may_edit {
      <button class="end" on.click={@is_adding = true}>
        <Icon name={icons.plus}/>"Add a layer"
      </button>
    }
  </div>
  if program.layers.is_empty() {
    <p class="empty">"There are no layers yet, so the insurer keeps every loss."</p>
  }
  for layer in program.layers.reversed() {
    <LayerCard program={program} layer={layer} reinsurers={reinsurers} may_edit={may_edit}/>
  }
  if @is_adding {
    <NewLayerDialog program={program} reinsurers={reinsurers} on.close={@is_adding = false}/>
  }
}

view LayerCard(program: Program, layer: Layer, reinsurers: List<Reinsurer>, may_edit: Bool) {
  live currency = program.details.currency

  <article class="card layer" aria-label={layer.name}>
    <div class="stack">
      <hgroup>
        <h2>{layer.name}</h2>
        <p>{format.band(layer.bottom, layer.top, @currency)}</p>
        if program.has_premium() {
          <p>{format.reinstatement_terms(layer.reinstatement, @currency)}</p>
        }
      </hgroup>
      <dl class="figures">
        <div>
          <dt>"Most for one storm"</dt>
          <dd>{format.money(layer.most_for_one_storm(), @currency)}</dd>
        </div>
        <div><dt>"Most in a year"</dt><dd>{format.money(layer.annual_limit, @currency)}</dd></div>
      </dl>
      if may_edit {
        <LayerButtons program={program} layer={layer} reinsurers={reinsurers}/>
      }
    </div>
    <ul class="list">
      for share in layer.shares.sorted_by(it => -it.percent) {
        <li>
          <div>{format.reinsurer_name(reinsurers, share.reinsurer_id)}</div>
          <span class="number">{format.percent(share.percent)}</span>
        </li>
      }
      if layer.placed() < 100 {
        <li class="muted">
          <div>"Not placed, so kept by the insurer"</div>
          <span class="number">{format.percent(100 - layer.placed())}</span>
        </li>
      }
    </ul>
  </article>
}

view LayerButtons(program: Program, layer: Layer, reinsurers: List<Reinsurer>) {
  live decision = calls.deciding_on(layer)
  var is_editing = false

  action remove() {
    skip if running

    detail = "Whatever it pays for this year's storms goes back to the insurer."
    if await dialog.confirm(
      "Remove {layer.name}?",
      detail: detail,
      accept: "Remove it",
      is_destructive: true,
    ) {
      await Server.layer_terms.remove(program.id, @decision.seen)
    }
  }

  <div class="row">
    <button class="small" aria-label="Edit {layer.name}" on.click={@is_editing = true}>
      "Edit"
    </button>
    <button class="small ghost" aria-label="Remove {layer.name}" on.click={remove()}>
      "Remove"
    </button>
  </div>
  if @is_editing {
    <EditLayerDialog
      program={program}
      layer={layer}
      reinsurers={reinsurers}
      on.close={@is_editing = false}
    />
  }
}
