// A field for an amount. Reading the amount back shows a missing "m" before it's saved.
import page
import ../../share/money { Currency }
import ../../share/typed_amount { TypedAmount }
import ./format
import ./layout { Field }

// `typed` is what the field holds, if that's an amount. Until then it names the currency, and any
// `examples`. A `hint` goes under that.
pub view AmountField(
  label: Str,
  typed: TypedAmount?,
  currency: Currency,
  examples: Str? = none,
  hint: Str? = none,
  ...input,
) {
  var id = page.uuid()

  <div class="hinted">
    <Field label={label} aria-describedby="amount-{@id}" .../>
    <div id="amount-{@id}" class="hinted muted">
      <small>
        if typed is some(it) {
          {format.money(it.amount, currency)}
        } else {
          "In {currency.code}"
          if examples is some(text) { ", as {text}" }
        }
      </small>
      if hint is some(text) { <small>{text}</small> }
    </div>
  </div>
}
