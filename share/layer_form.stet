// A layer as a lead types it. Unlike a Layer, it may not make sense yet.
import ./layers { Layer, Share }
import ./names { Name }
import ./typed_amount { TypedAmount }

pub data LayerForm {
  name: Name,
  bottom: TypedAmount,
  top: TypedAmount,
  annual_limit: TypedAmount,
  shares: List<Share> = [],
}

pub fn LayerForm.new(layer: Layer) -> LayerForm {
  LayerForm {
    name: layer.name,
    bottom: TypedAmount { amount: layer.bottom },
    top: TypedAmount { amount: layer.top },
    annual_limit: TypedAmount { amount: layer.annual_limit },
    shares: layer.shares,
  }
}
