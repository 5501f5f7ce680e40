// The fields for entering a storm, or revising it.
import editing { Draft }
import ../../share/estimate { Estimate }
import ../../share/program { Details }
import ./amount_field { AmountField }
import ./layout { Field }

pub view EstimateFields(edit estimate: Draft<Estimate>, details: Details) {
  <Field label="Name" value={edit @estimate.name} required autocomplete="off"/>
  <Field label="Date" type="date" value={edit @estimate.date} required/>
  <AmountField
    label="Loss to the insurer"
    value={edit @estimate.loss}
    typed={@estimate.loss.value()}
    currency={details.currency}
    examples="45m or 45,000,000"
    autocomplete="off"
    required
  />
}

pub view NoteField() {
  <div>
    <label>
      "Note for the other analysts"
      <textarea name="note" rows="2" placeholder="Where this estimate came from"></textarea>
    </label>
  </div>
}
