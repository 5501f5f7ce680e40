// The fields for entering a storm, or revising it.
import editing { Draft }
import ../../share/estimate { Estimate }
import ../../share/program { Details }
import ./format
import ./layout { Field }

pub view EstimateFields(edit estimate: Draft<Estimate>, details: Details) {
  <Field label="Name" value={edit @estimate.name} required autocomplete="off"/>
  <Field label="Date" type="date" value={edit @estimate.date} required/>
  <div class="hinted">
    <Field
      label="Loss to the insurer"
      value={edit @estimate.loss}
      required
      autocomplete="off"
      aria-describedby="loss-hint"
    />

    // Reading the amount back shows a missing "m" before it's saved.
    <small id="loss-hint" class="muted">
      if @estimate.loss.value() is some(typed) {
        {format.money(typed.amount, details.currency)}
      } else {
        "In {details.currency.code}, as 45m or 45,000,000"
      }
    </small>
  </div>
}

pub view NoteField() {
  <div>
    <label>
      "Note for the other analysts"
      <textarea name="note" rows="2" placeholder="Where this estimate came from"></textarea>
    </label>
  </div>
}
