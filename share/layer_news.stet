// What one reinsurer is told of a change to a layer. It's sent all of this, so nothing here may
// depend on another's share, or on what the layer was like while it had no share in it.
import ./causes { LayerChange }
import ./layers { Layer }
import ./money { Amount, Percent }
import ./names { Name }
import ./reinstatement { Reinstatement }

// A layer without its shares.
pub data LayerTerms {
  name: Name,
  bottom: Amount,
  top: Amount,
  annual_limit: Amount,
  reinstatement: Reinstatement,
}

pub fn LayerTerms.new(layer: Layer) -> LayerTerms {
  Layer { name, bottom, top, annual_limit, reinstatement, .. } = layer
  LayerTerms { name, bottom, top, annual_limit, reinstatement }
}

// A layer that the reinsurer has a share in, and that share.
pub data OwnLayer { terms: LayerTerms, percent: Percent }

// One that joins or leaves a layer may see only one side of the change, so it isn't told what else
// differs between the two.
pub type LayerNews =
  | added(OwnLayer)
  | removed(OwnLayer)
  | changed(before: OwnLayer, after: OwnLayer)
  | joined(name: Name, percent: Percent)
  | left(name: Name, percent: Percent)

// This is none if the reinsurer had no share in the layer, and still has none.
pub fn told_to(reinsurer_id: Str, change: LayerChange) -> LayerNews? {
  match (own_layer(change.before, reinsurer_id), own_layer(change.after, reinsurer_id)) {
    (some(before), some(after)) => :changed(before, after)
    (none, some(after)) if change.before is none => :added(after)
    (none, some(after)) => :joined(after.terms.name, after.percent)
    (some(before), none) if change.after is none => :removed(before)
    (some(before), none) => :left(before.terms.name, before.percent)
    (none, none) => none
  }
}

fn own_layer(side: Layer?, reinsurer_id: Str) -> OwnLayer? {
  layer = try side
  percent = layer.share_of(reinsurer_id)
  if percent > 0 { OwnLayer { terms: LayerTerms(layer), percent } } else { none }
}

// The latest name that the layer had while the reinsurer was on it.
pub fn LayerNews.layer_name(self) -> Name {
  match self {
    :added(layer) | :removed(layer) | :changed(_, layer) => layer.terms.name
    :joined(name, _) | :left(name, _) => name
  }
}
