// What each party bears, written plainly for claims to compare the code with. None of this runs,
// and it calls none of the code that it judges, so that one slip can't change both.
import ./layers { Layer }
import ./storms { Storm }

// The part of a loss that's between a layer's bottom and its top.
pub spec fn within(layer: Layer, loss: Int) -> Int { max(0, min(loss, layer.top) - layer.bottom) }

// What a layer pays for these storms together.
pub spec fn paid_in_all(layer: Layer, storms: [Storm]) -> Int {
  min(layer.annual_limit, storms.sum(storm => within(layer, storm.loss)))
}

// What it pays for one storm, which is its part of the loss, or else what the earlier ones left.
pub spec fn paid_for(layer: Layer, storm: Storm, earlier: [Storm]) -> Int {
  min(within(layer, storm.loss), layer.annual_limit - paid_in_all(layer, earlier))
}

// The order of the storms, such as two on one day, can't change what a layer pays for the year.
pub proof fn order_leaves_the_total_alone(layer: Layer, storms: [Storm], reordered: [Storm]) {
  require is_permutation(storms, reordered)
  claim paid_in_all(layer, storms) == paid_in_all(layer, reordered)
}
