// A layer as a lead types it. Unlike a Layer, it may not make sense yet.
import ./layers { Layer, Share }
import ./names { Name }
import ./reinstatement { Rates }
import ./typed_amount { TypedAmount }

pub data LayerForm {
  name: Name,
  bottom: TypedAmount,
  top: TypedAmount,
  annual_limit: TypedAmount,
  shares: List<Share> = [],
  premium: TypedAmount? = none,
  rates: Rates = [100],
  is_pro_rata: Bool = false,
}

pub fn LayerForm.new(layer: Layer) -> LayerForm {
  LayerForm {
    name: layer.name,
    bottom: TypedAmount { amount: layer.bottom },
    top: TypedAmount { amount: layer.top },
    annual_limit: TypedAmount { amount: layer.annual_limit },
    shares: layer.shares,
    premium: layer.reinstatement.premium.map(amount => TypedAmount { amount }),
    rates: layer.reinstatement.rates,
    is_pro_rata: layer.reinstatement.is_pro_rata,
  }
}
