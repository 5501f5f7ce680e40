// An amount as an analyst types it, such as 45m, 1.25bn or 45,000,000.
import ./money { Amount }

pub data TypedAmount { amount: Amount }

pub TypedAmount is Shown {
  fn text(self) -> Text { "{@amount.with_commas()}" }
}

pub TypedAmount is FromText {
  misfit = "must be a whole amount such as 45m, 1.2bn or 45,000,000, up to 1,000bn"

  fn read(text: Str) -> TypedAmount? {
    typed = text.trim().lower_ascii()
    for (suffix, zeros) in [("k", 3), ("m", 6), ("bn", 9), ("b", 9)] {
      if typed.strip_suffix(suffix) is some(number) { return scaled(number.trim(), zeros) }
    }

    scaled(typed, 0)
  }
}

// Moves the decimal point `zeros` places to the right, which has to leave a whole number.
fn scaled(number: Str, zeros: Int) -> TypedAmount? {
  (before_point, after_point) = number.cut('.')
  fraction = after_point else ""
  if number.is_empty() or number == "." or fraction.size > zeros { return none }
  digits = (try without_commas(before_point)) + fraction.pad_end(zeros, '0')
  TypedAmount { amount: try Amount.of(try digits.parse_digits(10)) }
}

// A comma has to mark thousands. Otherwise "1,5m" and "0,750m", which is how much of Europe writes
// 1.5m and 0.75m, would be read as 15m and 750m.
fn without_commas(digits: Str) -> Text? {
  groups = digits.split(',').list()
  starts_well = 1 <= groups[0].size <= 3 and not groups[0].starts_with("0")
  if groups.size > 1 and not (starts_well and groups[1..].all(group => group.size == 3)) {
    return none
  }

  digits.replace(",", "")
}
