import ./program { gulf_wind }
import ./year { LayerPlan, Small, program_from, storm, tower_from, two_layers }

fn two_storms() -> Program {
  entered = [storm("Bo", "2026-09-01", 300), storm("Ada", "2026-08-01", 250)]
  Program { id: "gulf", details: gulf_wind(), layers: two_layers(), storms: entered }
}

fn summary(found: [Movement]) -> List<Text> {
  found.map(it => {
    party = if it.party is :reinsurer(id) { id } else { "insurer" }
    "{it.storm_name} {party} {it.before} to {it.after}"
  })
}

test "raising an early storm leaves less cover for a later one" {
  raised = two_storms().with_storm(storm("Ada", "2026-08-01", 280))
  expect summary(between(two_storms(), raised)) == [
    "Ada alder 90 to 108", "Ada boreal 45 to 54", "Ada insurer 115 to 118",
    "Bo alder 90 to 72", "Bo boreal 45 to 36", "Bo insurer 165 to 192",
  ]
}

test "moving a storm behind another hands it the cover" {
  moved = two_storms().with_storm(storm("Ada", "2026-10-01", 250))
  expect summary(between(two_storms(), moved).filter(it => it.party == :reinsurer("alder")))
    == ["Bo alder 90 to 120", "Ada alder 90 to 60"]
}

test "a reinsurer whose layers are all removed is let off" {
  bare = Program { ..two_storms(), layers: [] }
  expect summary(between(two_storms(), bare)).has("Ada alder 90 to 0")
}

test "a revision never reaches back to an earlier storm, and its movements add up to the change in the loss" (
  layers: List<LayerPlan>,
  losses: List<(Small, Small)>,
  which: Small,
  loss: Small,
  is_withdrawn: Bool,
) {
  before = program_from(layers, losses)
  if before.storms.is_empty() { return }
  was = before.storms[which % before.storms.size]
  found = between(before, before.with_storm(Storm { ..was, loss, is_withdrawn }))
  expect found.all(it => it.date >= was.date)
  expect found.sum(it => it.loss_change()) == (if is_withdrawn { 0 } else { loss }) - was.loss
}

// history.notice_of relies on this, since it has nothing to tell such a reinsurer.
test "adding, changing or removing a layer moves nothing for a reinsurer that has no share in it" (
  layers: List<LayerPlan>,
  losses: List<(Small, Small)>,
  which: Small,
  other: LayerPlan?,
) {
  whole = program_from(layers, losses)
  if whole.layers.is_empty() { return }
  position = which % whole.layers.size
  var changed = copy whole.layers
  layer = changed.remove(position)
  var shares = copy layer.shares
  if other is some(plan) {
    // It keeps its start, and ends no higher, so that it still fits between its neighbors.
    planned = tower_from([LayerPlan { ..plan, width: plan.width % layer.width() }])[0]
    top = layer.bottom + planned.width()
    changed.insert(position, Layer { ..planned, id: layer.id, bottom: layer.bottom, top })
    shares += planned.shares
  }

  altered = Program { ..whole, layers: changed }
  for movement in between(whole, altered) + between(altered, whole) {
    if movement.party is :reinsurer(id) { expect shares.any(it => it.reinsurer_id == id) }
  }
}
