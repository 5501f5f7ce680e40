// The program that most scenes start from. Its figures are few enough to work out by hand.
import calls { Edit, Seen }
import server/scenarios { Reply, TestClient }
import ../share/estimate { Estimate, Revision }
import ../share/layer_form { LayerForm }
import ../share/layers { Share }
import ../share/program { Details, Program, gulf_wind }
import ../share/storms { Storm }
import ../share/typed_amount { TypedAmount }
import ../share/year { day }
import ./account { signed_in }
import ./reinsurers
import ./programs
import ./layer_terms
import ./estimates

// `id` is the program's, and the others are the reinsurers'.
pub data Sample { lead: TestClient, id: Text, alder: Text, boreal: Text, castellan: Text = "" }

// Lower runs from 10m to 30m, and pays up to 30m a year. Alder has 60% of it, and Boreal 30%.
// Upper runs from 40m to 90m, and pays up to 50m a year. Boreal has all of it.
pub fn sample_program() -> Sample {
  lead = signed_in("lead")
  alder = lead.send(Server.reinsurers.add("Alder Re"))
  boreal = lead.send(Server.reinsurers.add("Boreal Re"))
  id = lead.send(Server.programs.create(gulf_wind(), none))
  lower_shares = [
    Share { reinsurer_id: alder, percent: 60 },
    Share { reinsurer_id: boreal, percent: 30 },
  ]
  upper_shares = [Share { reinsurer_id: boreal, percent: 100 }]
  lead.send(Server.layer_terms.add(id, typed_layer("Upper", 40, 90, 50, upper_shares)))
  lead.send(Server.layer_terms.add(id, typed_layer("Lower", 10, 30, 30, lower_shares)))
  Sample { lead, id, alder, boreal }
}

// The storms are entered out of date order. In millions, they come to this:
//
//     Storm  Loss  Lower  Upper  Alder  Boreal  Insurer
//     Ada      25     15      0      9     4.5     11.5
//     Bo       45     15      5      9     9.5     26.5
//     Cy      100      0     45      0      45       55
pub fn sample_year() -> Sample {
  sample = sample_program()
  sample.enter("Cy", "2026-10-01", 100)
  sample.enter("Ada", "2026-08-01", 25)
  sample.enter("Bo", "2026-09-01", 45)
  sample
}

pub fn harbor_wind(first_day: Str = "2025-01-01") -> Details {
  Details { insurer: "Harbor Mutual", name: "Wind", first_day: day(first_day), currency: :jpy }
}

// First runs from ¥10bn to ¥30bn, and pays up to ¥40bn a year. Alder has 25% of it.
pub fn harbor_program() -> Sample {
  lead = signed_in("lead")
  alder = lead.send(Server.reinsurers.add("Alder Re"))
  id = lead.send(Server.programs.create(harbor_wind(), none))
  lead.send(Server.layer_terms.add(id, typed_layer("First", 10_000, 30_000, 40_000, [
    Share { reinsurer_id: alder, percent: 25 },
  ])))
  Sample { lead, id, alder, boreal: "" }
}

// First runs from 10m to 30m, pays up to 40m a year, and has a premium of 4m. Alder has 25% of it,
// and Boreal 50%. Second runs from 30m to 80m, pays up to 50m, and has a premium of 2m. Castellan
// has 40% of it.
pub fn priced_program() -> Sample {
  lead = signed_in("lead")
  alder = lead.send(Server.reinsurers.add("Alder Re"))
  boreal = lead.send(Server.reinsurers.add("Boreal"))
  castellan = lead.send(Server.reinsurers.add("Castellan"))
  id = lead.send(Server.programs.create(Details { ..harbor_wind(), currency: :usd }, none))
  first = typed_layer("First", 10, 30, 40, [
    Share { reinsurer_id: alder, percent: 25 },
    Share { reinsurer_id: boreal, percent: 50 },
  ])
  second = typed_layer("Second", 30, 80, 50, [Share { reinsurer_id: castellan, percent: 40 }])
  lead.send(Server.layer_terms.add(id, LayerForm { ..first, premium: millions(4) }))
  lead.send(Server.layer_terms.add(id, LayerForm { ..second, premium: millions(2) }))
  Sample { lead, id, alder, boreal, castellan }
}

// Second buys nothing back. In millions, with what each reinsurer is due in brackets:
//
//     Storm  Loss  First  Bought back  Charge  Alder        Boreal     Castellan  Insurer
//     Ada      25     15           15       3  3.75 (0.75)  7.5 (1.5)          0    13.75
//     Bea      40     20            5       1  5    (0.25)  10  (0.5)          4    21
pub fn priced_year() -> Sample {
  sample = priced_program()
  sample.enter("Ada", "2025-08-01", 25)
  sample.enter("Bea", "2025-09-01", 40)
  sample
}

pub fn millions(count: Int) -> TypedAmount { TypedAmount { amount: count * 1_000_000 } }

pub fn typed_layer(
  name: Str,
  bottom: Int,
  top: Int,
  limit: Int,
  shares: [Share] = [],
) -> LayerForm {
  LayerForm {
    name,
    bottom: millions(bottom),
    top: millions(top),
    annual_limit: millions(limit),
    shares,
  }
}

pub fn Sample.program(self) -> Program { @lead.send(Server.programs.get(@id)) }

pub fn Sample.change_details(self, change: fn(edit Details)) {
  saved = copy @program().details
  var typed = copy saved
  change(edit typed)
  _ = @lead.send(Server.programs.update(@id, Edit.of(saved, typed)))
}

pub fn Sample.change_layer(self, position: Size, change: fn(edit LayerForm)) {
  expect @post_layer_change(position, change).status() == 200
}

pub fn Sample.post_layer_change(self, position: Size, change: fn(edit LayerForm)) -> Reply {
  layer = copy @program().layers[position]
  var typed = LayerForm(layer)
  change(edit typed)
  @lead.post_call(Server.layer_terms.update(@id, layer.id, Edit.of(LayerForm(layer), typed)))
}

pub fn typed_storm(name: Str, date: Str, loss: Int) -> Estimate {
  Estimate { name, date: day(date), loss: millions(loss) }
}

pub fn revision_to(seen: Storm, loss: Int) -> Edit<Revision> {
  Edit.of(Revision(seen), Revision(Storm { ..seen, loss: millions(loss).amount }))
}

pub fn Sample.storm(self, name: Str) -> Storm {
  @program().storms.first_where(storm => storm.name == name) else panic("there's no such storm")
}

pub fn Sample.enter(self, name: Str, date: Str, loss: Int) {
  _ = @lead.send(Server.estimates.enter(@id, typed_storm(name, date, loss)))
}

pub fn Sample.revise(self, name: Str, loss: Int) {
  seen = @storm(name)
  _ = @lead.send(Server.estimates.revise(@id, seen.id, revision_to(seen, loss)))
}

// Gives the storm that has this id this name, date and loss.
pub fn Sample.revise_to(self, wanted: Storm) {
  seen = @program().storms.first_where(it => it.id == wanted.id) else panic("there's no such storm")
  change = Edit.of(Revision(seen), Revision(Storm { ..wanted, revision: seen.revision }))
  _ = @lead.send(Server.estimates.revise(@id, seen.id, change))
}

pub fn Sample.set_withdrawn(self, name: Str, is_withdrawn: Bool) {
  @lead.send(Server.estimates.set_withdrawn(@id, Seen.of(@storm(name)), is_withdrawn))
}
