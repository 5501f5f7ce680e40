test "reads amounts as analysts write them" {
  (text, amount) = each(
    ("0", 0),
    ("45000000", 45_000_000),
    (" 45,000,000 ", 45_000_000),
    ("45m", 45_000_000),
    ("12.5 M", 12_500_000),
    (".5m", 500_000),
    ("750k", 750_000),
    ("1.25bn", 1_250_000_000),
    ("1,000b", money.max_amount),
  )
  expect TypedAmount.read(text)?.amount == amount
}

test "refuses what it would have to guess at" {
  unclear =
    each("", "m", ".m", "-5m", "1,5m", "45,00", ",500", "1.500", "1.2345k", "1.2.3m", "5mm", "1e6")
  expect TypedAmount.read(unclear) is none
}

test "doesn't take a decimal comma after a zero for a mark of thousands" {
  expect TypedAmount.read("0,750bn") is none
}

// This tries every text of up to nine zeros, sevens and commas.
test "takes commas just where they'd be printed" {
  var texts: List<Text> = [""]
  for _ in 0..9 {
    texts = texts.flat_map(text => ["{text}0", "{text}7", "{text},"])
    for text in texts.filter(it => it.has(',')) {
      printed = text.replace(",", "").to_int()?.with_commas()
      expect (text, TypedAmount.read("{text}k") is not none) == (text, printed == text)
    }
  }
}

test "refuses an amount that's too large" {
  expect TypedAmount.read(each("1000.000000001bn", "99999999999999999999999")) is none
}

test "reads back what it prints" (typed: TypedAmount) {
  expect TypedAmount.read("{typed}") == typed
}
