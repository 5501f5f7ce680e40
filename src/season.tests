// A realistic season, for taking screenshots with `stet eval` and for testing the layout.
import ../share/layer_form { LayerForm }
import ../share/program { Details }
import ../share/year { day }
import ./samples { Sample, millions, set_up, typed_layer }

pub fn busy_season() -> Sample {
  companies: List<Text> = [
    "Alder Re",
    "Boreal Reinsurance AG",
    "Castellan Syndicate 2140",
    "Dunmore Re",
    "Estuary Capital ILS",
  ]
  details = Details {
    insurer: "Gulf Coast Mutual",
    name: "Property catastrophe",
    first_day: day("2026-06-01"),
  }

  season = set_up(details, companies)
  for layer in [
    typed_layer("Layer 1", 20, 50, 60, season.shares([35, 25, 22.5, 17.5, 0])),
    typed_layer("Layer 2", 50, 100, 100, season.shares([15, 40, 0, 20, 15])),
    typed_layer("Layer 3", 100, 175, 150, season.shares([0, 30, 33.3333, 0, 25])),
    typed_layer("Layer 4", 175, 250, 75, season.shares([10, 0, 20, 0, 70])),
  ] {
    season.add_layer(LayerForm {
      ..layer,
      premium: millions(6),
      rates: [100, 50],
      is_pro_rata: true,
    })
  }

  season.enter("Tropical Storm Bertha", "2026-06-24", 12)
  season.enter("Hurricane Dolly", "2026-07-29", 31)
  season.enter("Hurricane Gonzalo", "2026-08-27", 138)
  season.enter("Hurricane Isaias", "2026-09-14", 74)
  season.enter("Hurricane Marco", "2026-10-09", 196)
  season.enter("Winter Storm Orla", "2027-01-17", 57)
  season.revise("Hurricane Gonzalo", 146)
  season.revise("Hurricane Dolly", 43)
  season
}
