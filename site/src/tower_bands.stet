// Cuts the range of loss into the bands that the tower chart draws, and says what fills each.
import ../../share/year { Cover, Year }

// `cover` is none for a band that no layer covers.
pub data Band { key bottom: Int, top: Int, cover: Cover? }

// From the lowest up. The last reaches the largest loss, if that's above every layer.
pub fn bands_of(year: Year) -> List<Band> {
  var bands = List<Band>(), reached = 0
  for cover in year.covers {
    layer = cover.layer
    if layer.bottom > reached {
      bands.push(Band { bottom: reached, top: layer.bottom, cover: none })
    }

    bands.push(Band { bottom: layer.bottom, top: layer.top, cover })
    reached = layer.top
  }

  largest = year.storms.map(storm => Int(storm.loss)).max() else 0
  if largest > reached {
    bands.push(Band { bottom: reached, top: largest, cover: none })
  }

  bands
}

pub table Bearer | label: Str {
  ceded          | "Reinsurers owe"
  kept           | "Insurer keeps"
  capped         | "Insurer keeps, as the annual limit ran out"
}

pub data Slice { key bearer: Bearer, amount: Int }

// The parts of one storm's loss that fall in this band, from the lowest up.
pub fn Band.slices(self, year: Year, position: Size) -> List<Slice> {
  within = (year.storms[position].loss - @bottom).clamp(0, @top - @bottom)
  var slices: List<Slice> = [Slice { bearer: :kept, amount: within }]
  if @cover is some(cover) {
    paid = cover.payments[position]
    ceded = cover.layer.ceded(paid)
    slices = [
      Slice { bearer: :ceded, amount: ceded },
      Slice { bearer: :kept, amount: paid - ceded },
      Slice { bearer: :capped, amount: within - paid },
    ]
  }

  slices.filter(slice => slice.amount > 0)
}
