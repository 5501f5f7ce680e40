import ./layers { Layer }
import ./year { LayerPlan, Small, program_from }

test "the statements add up to what the analysts see ceded" (
  layers: List<LayerPlan>,
  losses: List<(Small, Small)>,
) {
  program = program_from(layers, losses)
  expect Statement(program, "alder").owed() + Statement(program, "boreal").owed()
    == program.run().total_ceded()
}

test "a statement would be the same with no other shares, and no other layers" (
  layers: List<LayerPlan>,
  losses: List<(Small, Small)>,
) {
  program = program_from(layers, losses)
  stripped = program.layers.map(layer => Layer {
    ..layer,
    shares: layer.shares.filter(it => it.reinsurer_id == "alder"),
  })

  alone = Program { ..program, layers: stripped.filter(layer => not layer.shares.is_empty()) }
  expect Statement(program, "alder") == Statement(alone, "alder")
}
