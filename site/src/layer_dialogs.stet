// The dialogs in which a lead adds a layer, and changes one.
import editing { Draft }
import icons { Icon }
import text_search
import widgets/combobox
import ../../share/layer_form { LayerForm }
import ../../share/layers { Layer, Share }
import ../../share/money { Currency, Percent }
import ../../share/program { Program }
import ../../share/reinstatement { max_rates }
import ../../share/typed_amount { TypedAmount }
import ../../src/layer_terms
import ../../src/reinsurers { Reinsurer }
import ./amount_field { AmountField }
import ./format
import ./layout { Field, FormButtons, FormDialog }

pub view NewLayerDialog(program: Program, reinsurers: List<Reinsurer>, on.close) {
  // Layers are usually entered from the lowest up, each starting where the last one ends.
  var draft = Draft<LayerForm>.blank().preset((edit new) => {
    new.name.set("Layer {program.layers.size + 1}")
    if program.layers.last() is some(below) { new.bottom.set(TypedAmount { amount: below.top }) }
  })

  <FormDialog aria-label="New layer" class="roomy" on.close={on.close()}>
    <h2>"New layer"</h2>
    <form
      edits={edit @draft}
      key={program.id}
      on.submit={
        await Server.layer_terms.add(program.id, form)
        form.reset()
        on.close()
      }
    >
      <LayerFields layer={edit @draft} reinsurers={reinsurers} currency={program.details.currency}/>
      <FormButtons label="Save layer" on.cancel={on.close()}/>
    </form>
  </FormDialog>
}

pub view EditLayerDialog(program: Program, layer: Layer, reinsurers: List<Reinsurer>, on.close) {
  var draft = Draft.of(LayerForm(layer))

  <FormDialog aria-label="Edit layer" class="roomy" on.close={on.close()}>
    <h2>"Edit layer"</h2>
    <form
      edits={edit @draft}
      key={layer.id}
      on.submit={
        await Server.layer_terms.update(program.id, layer.id, form)
        on.close()
      }
    >
      <LayerFields layer={edit @draft} reinsurers={reinsurers} currency={program.details.currency}/>
      <FormButtons label="Save layer" on.cancel={on.close()}/>
    </form>
  </FormDialog>
}

view LayerFields(edit layer: Draft<LayerForm>, reinsurers: List<Reinsurer>, currency: Currency) {
  <Field label="Name" value={edit @layer.name} required/>
  <div class="field-row">
    <AmountField
      label="Starts at"
      value={edit @layer.bottom}
      typed={@layer.bottom.value()}
      currency={currency}
      placeholder="25m"
      required
      autofocus
    />
    <AmountField
      label="Ends at"
      value={edit @layer.top}
      typed={@layer.top.value()}
      currency={currency}
      placeholder="75m"
      required
    />
    <AmountField
      label="Most in a year"
      value={edit @layer.annual_limit}
      typed={@layer.annual_limit.value()}
      currency={currency}
      placeholder="100m"
      required
    />
  </div>
  <div class="fieldset-row">
    <ShareFields shares={edit @layer.shares} reinsurers={reinsurers}/>
    <ReinstatementFields layer={edit @layer} currency={currency}/>
  </div>
}

view ReinstatementFields(edit layer: Draft<LayerForm>, currency: Currency) {
  <fieldset class="stack">
    <legend>"Buying cover back"</legend>
    <AmountField
      label="Premium"
      value={edit @layer.premium}
      typed={@layer.premium.value()}
      currency={currency}
      hint="The whole layer's price for the year, such as 4m. Leave it empty for none."
    />
    <div class="hinted">
      <div class="rate-fields">
        for i in 0..@layer.rates.size {
          <Field
            label="Rate {i + 1} (%)"
            inputmode="numeric"
            value={edit @layer.rates[i]}
            required
          />
        }
      </div>
      <small class="muted">
        "For the first reinstatement, the second and so on. The last applies to any further ones."
      </small>
      <div class="row">
        <button
          type="button"
          class="small"
          disabled={@layer.rates.size >= max_rates}
          on.click={_ = @layer.rates.add()}
        >
          "Add a rate"
        </button>
        <button
          type="button"
          class="small ghost"
          disabled={@layer.rates.size <= 1}
          on.click={_ = @layer.rates.pop()}
        >
          "Remove the last rate"
        </button>
      </div>
    </div>
    <label><input type="checkbox" checked={edit @layer.is_pro_rata}/>"Pro rata as to time"</label>
  </fieldset>
}

view ShareFields(edit shares: Draft<List<Share>>, reinsurers: List<Reinsurer>) {
  var search = ""
  live chosen = @shares.map(share => share.reinsurer_id.text())
  live offered =
    reinsurers.filter(it => not @chosen.has(it.id) and text_search.contains(it.name, @search))
  live placed = Percent.units(@shares.sum(share => share.percent.value()?.units else 0))

  <fieldset class="share-fields">
    <legend>"Participants"</legend>
    for i, share in @shares {
      name = format.reinsurer_name(reinsurers, share.reinsurer_id.text())
      <div class="row">
        <span>{name}</span>
        <div>
          <div class="input">
            <input
              aria-label="{name}'s share"
              inputmode="decimal"
              value={edit @shares[i].percent}
              required
            />
            <span>"%"</span>
          </div>
        </div>
        <button
          type="button"
          class="ghost icon"
          aria-label="Remove {name}"
          on.click={_ = @shares.remove(i)}
        >
          <Icon name={icons.x}/>
        </button>
      </div>
    }

    // An Enter that picks nobody would go on to save the layer, even with Shift held.
    <combobox.Combobox
      aria-label="Add a participant"
      placeholder="Add a participant"
      text={@search}
      options={@offered}
      mode={:auto_highlight}
      no_options="No other reinsurer matches. Add new ones under Reinsurers."
      on.input={@search = value}
      on.keydown={if event.key == "Enter" { event.prevent_default() }}
      on.pick={
        @shares.add().reinsurer_id.set(value.id)
        @search = ""
      }
    >
      view row(reinsurer) { {reinsurer.name} }
    </combobox.Combobox>
    <output class={if @placed > 100 { "danger" } else { "muted" }}>
      {describe_placement(@placed)}
    </output>
  </fieldset>
}

fn describe_placement(placed: Percent) -> Text {
  if placed > 100 {
    return "{format.percent(placed)} is placed, which is too much."
  }

  if placed == 100 { return "The layer is fully placed." }
  "{format.percent(placed)} is placed. The insurer keeps the other {format.percent(100 - placed)}."
}
