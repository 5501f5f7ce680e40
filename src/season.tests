// A realistic season, for taking screenshots with `stet eval` and for testing the layout.
import ../share/layer_form { LayerForm }
import ../share/layers { Share }
import ../share/money { Percent }
import ../share/program { Details }
import ../share/year { day }
import ./account { signed_in }
import ./layer_terms
import ./programs
import ./reinsurers
import ./samples { Sample, millions, typed_layer }

pub fn busy_season() -> Sample {
  lead = signed_in("lead")
  companies = [
    "Alder Re",
    "Boreal Reinsurance AG",
    "Castellan Syndicate 2140",
    "Dunmore Re",
    "Estuary Capital ILS",
  ]
  ids = companies.map(name => lead.send(Server.reinsurers.add(name)))
  details = Details {
    insurer: "Gulf Coast Mutual",
    name: "Property catastrophe",
    first_day: day("2026-06-01"),
  }

  id = lead.send(Server.programs.create(details, none))
  for layer in [
    typed_layer("Layer 1", 20, 50, 60, shares(ids, [35, 25, 22.5, 17.5, 0])),
    typed_layer("Layer 2", 50, 100, 100, shares(ids, [15, 40, 0, 20, 15])),
    typed_layer("Layer 3", 100, 175, 150, shares(ids, [0, 30, 33.3333, 0, 25])),
    typed_layer("Layer 4", 175, 250, 75, shares(ids, [10, 0, 20, 0, 70])),
  ] {
    lead.send(Server.layer_terms.add(id, LayerForm {
      ..layer,
      premium: millions(6),
      rates: [100, 50],
      is_pro_rata: true,
    }))
  }

  season = Sample { lead, id, alder: ids[0], boreal: ids[1] }
  season.enter("Tropical Storm Bertha", "2026-06-24", 12)
  season.enter("Hurricane Dolly", "2026-07-29", 31)
  season.enter("Hurricane Gonzalo", "2026-08-27", 138)
  season.enter("Hurricane Isaias", "2026-09-14", 74)
  season.enter("Hurricane Marco", "2026-10-09", 196)
  season.enter("Winter Storm Orla", "2027-01-17", 57)
  season.revise("Hurricane Gonzalo", 146)
  season.revise("Hurricane Dolly", 43)
  season
}

fn shares(ids: [Text], percents: [Percent]) -> List<Share> {
  var signed = List<Share>()
  for i, percent in percents {
    if percent > 0 { signed.push(Share { reinsurer_id: ids[i], percent }) }
  }

  signed
}
