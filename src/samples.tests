// The programs that scenes start from, and what a scene does to one. The three here are small
// enough to work out by hand, and season.tests has a realistic one.
import calls { Edit, Seen }
import server/scenarios { Reply, TestClient }
import ../share/estimate { Estimate, Revision }
import ../share/layer_form { LayerForm }
import ../share/layers { Share }
import ../share/money { Currency, Percent }
import ../share/program { Details, Program, gulf_wind }
import ../share/statement { Statement }
import ../share/storms { Storm }
import ../share/typed_amount { TypedAmount }
import ../share/year { day }
import ./account { signed_in }
import ./estimates
import ./history { Entry }
import ./layer_terms
import ./programs
import ./reinsurers
import ./statements { NumberedNotice }

// A program, the lead who set it up, and the reinsurers that were added for it.
pub data Sample { lead: TestClient, id: Text, reinsurer_ids: List<Text> }

pub fn Sample.alder(self) -> Text { @reinsurer_ids[0] }
pub fn Sample.boreal(self) -> Text { @reinsurer_ids[1] }
pub fn Sample.castellan(self) -> Text { @reinsurer_ids[2] }

// Adds these reinsurers, and a program that has no layers yet.
pub fn set_up(details: Details, reinsurer_names: [Text]) -> Sample {
  lead = signed_in("lead")
  reinsurer_ids = reinsurer_names.map(name => lead.send(Server.reinsurers.add(name)))
  Sample { lead, id: lead.send(Server.programs.create(details, none)), reinsurer_ids }
}

// ## Gulf Mutual, with no premiums

// Lower runs from 10m to 30m, and pays up to 30m a year. Alder has 60% of it, and Boreal 30%.
// Upper runs from 40m to 90m, and pays up to 50m a year. Boreal has all of it.
pub fn sample_program() -> Sample {
  sample = set_up(gulf_wind(), ["Alder Re", "Boreal Re"])
  sample.add_layer(typed_layer("Upper", 40, 90, 50, sample.shares([0, 100])))
  sample.add_layer(typed_layer("Lower", 10, 30, 30, sample.shares([60, 30])))
  sample
}

// The storms are entered out of date order. In millions, they come to this:
//
//     Storm  Loss  Lower  Upper  Alder  Boreal  Insurer
//     Ada      25     15      0      9     4.5     11.5
//     Bo       45     15      5      9     9.5     26.5
//     Cy      100      0     45      0      45       55
pub fn sample_year() -> Sample {
  sample = sample_program()
  sample.enter("Cy", "2026-10-01", 100)
  sample.enter("Ada", "2026-08-01", 25)
  sample.enter("Bo", "2026-09-01", 45)
  sample
}

// ## Harbor Mutual, in yen

pub fn harbor_wind(first_day: Str = "2025-01-01", currency: Currency = :jpy) -> Details {
  Details { insurer: "Harbor Mutual", name: "Wind", first_day: day(first_day), currency }
}

// First runs from ¥10bn to ¥30bn, and pays up to ¥40bn a year. Alder has 25% of it.
pub fn harbor_program() -> Sample {
  sample = set_up(harbor_wind(), ["Alder Re"])
  sample.add_layer(typed_layer("First", 10_000, 30_000, 40_000, sample.shares([25])))
  sample
}

// ## Harbor Mutual, in dollars and with premiums

// First runs from 10m to 30m, pays up to 40m a year, and has a premium of 4m. Alder has 25% of it,
// and Boreal 50%. Second runs from 30m to 80m, pays up to 50m, and has a premium of 2m. Castellan
// has 40% of it.
fn priced_program() -> Sample {
  sample = set_up(harbor_wind(currency: :usd), ["Alder Re", "Boreal", "Castellan"])
  first = typed_layer("First", 10, 30, 40, sample.shares([25, 50]))
  second = typed_layer("Second", 30, 80, 50, sample.shares([0, 0, 40]))
  sample.add_layer(LayerForm { ..first, premium: millions(4) })
  sample.add_layer(LayerForm { ..second, premium: millions(2) })
  sample
}

// Second buys nothing back. In millions, with what each reinsurer is due in brackets:
//
//     Storm  Loss  First  Bought back  Charge  Alder        Boreal     Castellan  Insurer
//     Ada      25     15           15       3  3.75 (0.75)  7.5 (1.5)          0    13.75
//     Bea      40     20            5       1  5    (0.25)  10  (0.5)          4    21
pub fn priced_year() -> Sample {
  sample = priced_program()
  sample.enter("Ada", "2025-08-01", 25)
  sample.enter("Bea", "2025-09-01", 40)
  sample
}

// ## What a form would send, with amounts in millions

pub fn millions(count: Int) -> TypedAmount { TypedAmount { amount: count * 1_000_000 } }

pub fn typed_layer(
  name: Str,
  bottom: Int,
  top: Int,
  limit: Int,
  shares: [Share] = [],
) -> LayerForm {
  LayerForm {
    name,
    bottom: millions(bottom),
    top: millions(top),
    annual_limit: millions(limit),
    shares,
  }
}

// The reinsurers' percentages, in the order that they were added. One that has 0 is left out.
pub fn Sample.shares(self, percents: [Percent]) -> List<Share> {
  var signed = List<Share>()
  for i, percent in percents {
    if percent > 0 {
      signed.push(Share { reinsurer_id: @reinsurer_ids[i], percent })
    }
  }

  signed
}

pub fn typed_storm(name: Str, date: Str, loss: Int) -> Estimate {
  Estimate { name, date: day(date), loss: millions(loss) }
}

pub fn revision_to(seen: Storm, loss: Int) -> Edit<Revision> {
  Edit.of(Revision(seen), Revision(Storm { ..seen, loss: millions(loss).amount }))
}

// ## Reading a program, as its lead unless there's a `reader`

pub fn Sample.program(self) -> Program { @lead.send(Server.programs.get(@id)) }

pub fn Sample.storm(self, name: Str) -> Storm {
  @program().storms.first_where(storm => storm.name == name) else panic("there's no such storm")
}

// The newest comes first. With a `storm_id`, this is that storm's own history.
pub fn Sample.history(self, storm_id: Text? = none) -> List<Entry> {
  @lead.send(Server.history.latest(@id, storm_id, 99)).newest
}

pub fn Sample.statement(self, reinsurer_id: Str, reader: TestClient? = none) -> Statement {
  (reader else @lead).send(Server.statements.get(reinsurer_id, @id)).statement
}

// The newest comes first.
pub fn Sample.notices(
  self,
  reinsurer_id: Str,
  reader: TestClient? = none,
  count: Size = 99,
) -> List<NumberedNotice> {
  (reader else @lead).send(Server.statements.updates(reinsurer_id, @id, count))
}

// How many notices each reinsurer has. In priced_year, they start with 2, 2 and 1.
pub fn Sample.notice_counts(self) -> List<Int> { @reinsurer_ids.map(id => Int(@notices(id).size)) }

// ## Changing it, as its lead

// A new program that starts with a copy of this one's layers.
pub fn Sample.copy_to(self, details: Details) -> Sample {
  Sample { ..self, id: @lead.send(Server.programs.create(details, @id)) }
}

pub fn Sample.change_details(self, change: fn(edit Details)) {
  saved = copy @program().details
  var typed = copy saved
  change(edit typed)
  _ = @lead.send(Server.programs.update(@id, Edit.of(saved, typed)))
}

pub fn Sample.add_layer(self, typed: LayerForm) { @lead.send(Server.layer_terms.add(@id, typed)) }

// The lowest layer is at position 0.
pub fn Sample.remove_layer(self, position: Size) {
  @lead.send(Server.layer_terms.remove(@id, Seen.of(@program().layers[position])))
}

pub fn Sample.change_layer(self, position: Size, change: fn(edit LayerForm)) {
  expect @post_layer_change(position, change).status() == 200
}

pub fn Sample.post_layer_change(self, position: Size, change: fn(edit LayerForm)) -> Reply {
  layer = copy @program().layers[position]
  var typed = LayerForm(layer)
  change(edit typed)
  @lead.post_call(Server.layer_terms.update(@id, layer.id, Edit.of(LayerForm(layer), typed)))
}

pub fn Sample.enter(self, name: Str, date: Str, loss: Int) {
  _ = @lead.send(Server.estimates.enter(@id, typed_storm(name, date, loss)))
}

pub fn Sample.revise(self, name: Str, loss: Int) {
  seen = @storm(name)
  _ = @lead.send(Server.estimates.revise(@id, seen.id, revision_to(seen, loss)))
}

// Gives the storm that has this id this name, date and loss.
pub fn Sample.revise_to(self, wanted: Storm) {
  seen = @program().storms.first_where(it => it.id == wanted.id) else panic("there's no such storm")
  change = Edit.of(Revision(seen), Revision(Storm { ..wanted, revision: seen.revision }))
  _ = @lead.send(Server.estimates.revise(@id, seen.id, change))
}

pub fn Sample.set_withdrawn(self, name: Str, is_withdrawn: Bool) {
  @lead.send(Server.estimates.set_withdrawn(@id, Seen.of(@storm(name)), is_withdrawn))
}
