import ../../share/causes { LayerChange }
import ../../share/layers { Share }
import ../../share/reinstatement { Reinstatement }

// Each of a layer's terms has two or three values, so that two layers often agree on it.
data Choices {
  is_renamed: Bool,
  is_wider: Bool,
  has_higher_limit: Bool,
  has_higher_premium: Bool?,
  has_two_rates: Bool,
  is_pro_rata: Bool,
  has_larger_share: Bool?,
}

fn layer_for(choices: Choices) -> Layer {
  percent: Percent? = choices.has_larger_share.map(it => if it { 30 } else { 25 })
  Layer {
    id: "1",
    name: if choices.is_renamed { "Working" } else { "First" },
    bottom: 10,
    top: if choices.is_wider { 40 } else { 30 },
    annual_limit: if choices.has_higher_limit { 50 } else { 40 },
    shares: if percent is some(it) { [Share { reinsurer_id: "a", percent: it }] } else { [] },
    reinstatement: Reinstatement {
      premium: choices.has_higher_premium.map(it => if it { 4 } else { 0 }),
      rates: if choices.has_two_rates { [100, 50] } else { [100] },
      is_pro_rata: choices.is_pro_rata,
    },
  }
}

test "a changed layer has a line for each term that differs and no other, as its notice does" (
  was: Choices,
  now: Choices,
) {
  change = LayerChange { before: layer_for(was), after: layer_for(now) }
  lines = details(:layer(change), [Reinsurer { id: "a", name: "Alder Re" }], :usd)
  terms = [
    ("Name", was.is_renamed != now.is_renamed),
    ("Band", was.is_wider != now.is_wider),
    ("Most in a year", was.has_higher_limit != now.has_higher_limit),
    ("Premium", was.has_higher_premium != now.has_higher_premium),
    ("Rates", was.has_two_rates != now.has_two_rates),
    ("Pro rata as to time", was.is_pro_rata != now.is_pro_rata),
    ("Alder Re", was.has_larger_share != now.has_larger_share),
  ]
  expect lines.map(line => line.label) == terms.filter(it => it.1).map(it => Text(it.0))
  if layer_news.told_to("a", change) is some(news) and news is :changed(_, _) {
    expect own_details(news, "Alder Re", :usd) == lines
  }
}
