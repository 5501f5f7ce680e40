// Puts a change into words, for the history and for notices.
import locale
import ../../share/causes { Cause }
import ../../share/layer_news { LayerNews, LayerTerms, OwnLayer }
import ../../share/layers { Layer }
import ../../share/money { Currency, Percent }
import ../../share/program { Details }
import ../../share/storms { Storm }
import ../../src/reinsurers { Reinsurer }
import ./format

pub fn headline(cause: Cause) -> Text {
  match cause {
    :storm(change) => change.headline()
    :layer(change) => change.headline(
      change.after?.name else change.before?.name else panic("a change has at least one side")
    )
    :details(change) => if change.before.name == change.after.name {
      "The insurer was changed"
    } else if change.before.insurer == change.after.insurer {
      "The program's name was changed"
    } else {
      "The insurer and the program's name were changed"
    }
  }
}

// As in "Loss: $25,000,000 → $28,000,000". Something that was added or removed has no `before`.
pub data Line { label: Text, before: Text? = none, value: Text }

// A line for each thing that changed.
pub fn details(cause: Cause, reinsurers: [Reinsurer], currency: Currency) -> List<Line> {
  match cause {
    :storm(change) => differences(change.before, change.after, it => storm_facts(it, currency))
    :layer(change) =>
      differences(change.before, change.after, it => layer_facts(it, reinsurers, currency))
    :details(change) =>
      differences(some(change.before), some(change.after), it => program_facts(it))
  }
}

// The lines of a notice about a layer. `reinsurer` is the name of the one that it was sent to.
pub fn own_details(news: LayerNews, reinsurer: Str, currency: Currency) -> List<Line> {
  match news {
    :added(layer) | :removed(layer) => notable_lines(own_facts(layer, reinsurer, currency))
    :changed(before, after) =>
      changed_lines(own_facts(before, reinsurer, currency), own_facts(after, reinsurer, currency))
    :joined(_, percent) => [Line { label: reinsurer, before: "0%", value: format.percent(percent) }]
    :left(_, percent) => [Line { label: reinsurer, before: format.percent(percent), value: "0%" }]
  }
}

// The notable facts are those that are listed for something that was added or removed.
data Fact { label: Text, value: Text, is_notable: Bool = true }

// `facts_of` has to give the same labels each time, in the same order.
fn differences<T>(before: T?, after: T?, facts_of: fn(T) -> List<Fact>) -> List<Line> {
  old_facts = before.map(it => facts_of(it)) else []
  new_facts = after.map(it => facts_of(it)) else []
  if before is none or after is none { return notable_lines(old_facts + new_facts) }
  changed_lines(old_facts, new_facts)
}

fn notable_lines(facts: [Fact]) -> List<Line> {
  facts.filter(fact => fact.is_notable).map(fact => Line { label: fact.label, value: fact.value })
}

fn changed_lines(old_facts: [Fact], new_facts: [Fact]) -> List<Line> {
  var lines = List<Line>()
  for i, was in old_facts {
    now = new_facts[i]
    if now.value != was.value {
      lines.push(Line { label: was.label, before: was.value, value: now.value })
    }
  }

  lines
}

// Its first day and currency are fixed by the time that it has a history.
fn program_facts(program: Details) -> List<Fact> {
  [Fact { label: "Insurer", value: program.insurer }, Fact { label: "Name", value: program.name }]
}

fn storm_facts(storm: Storm, currency: Currency) -> List<Fact> {
  [
    Fact { label: "Name", value: storm.name, is_notable: false },
    Fact { label: "Loss", value: format.money(storm.loss, currency) },
    Fact { label: "Date", value: locale.date(storm.date) },
  ]
}

fn layer_facts(layer: Layer, reinsurers: [Reinsurer], currency: Currency) -> List<Fact> {
  term_facts(LayerTerms(layer), currency)
    + reinsurers.map(it => share_fact(it.name, layer.share_of(it.id)))
}

fn own_facts(layer: OwnLayer, reinsurer: Str, currency: Currency) -> List<Fact> {
  term_facts(layer.terms, currency) + [share_fact(reinsurer, layer.percent)]
}

fn term_facts(layer: LayerTerms, currency: Currency) -> List<Fact> {
  (premium, is_pro_rata) = (layer.reinstatement.premium, layer.reinstatement.is_pro_rata)
  has_premium = premium is not none
  [
    Fact { label: "Name", value: layer.name, is_notable: false },
    Fact { label: "Band", value: format.band(layer.bottom, layer.top, currency) },
    Fact { label: "Most in a year", value: format.short_money(layer.annual_limit, currency) },
    Fact {
      label: "Premium",
      value: premium.map(it => format.short_money(it, currency)) else "None",
      is_notable: has_premium,
    },
    Fact {
      label: "Rates",
      value: format.rates(layer.reinstatement.rates),
      is_notable: has_premium,
    },
    Fact {
      label: "Pro rata as to time",
      value: if is_pro_rata { "Yes" } else { "No" },
      is_notable: has_premium,
    },
  ]
}

fn share_fact(reinsurer: Str, share: Percent) -> Fact {
  Fact { label: reinsurer, value: format.percent(share), is_notable: share > 0 }
}
