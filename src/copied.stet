// What a new program may start with, for claims. None of this runs.
import ../share/layers { Layer }
import ../share/names
import ./state { State, Terms }
import ./stored

// A program that's in `db` but wasn't in `was` has no layers, or a copy of another program's.
pub spec fn starts_soundly(was: State, db: State, program_id: Str) -> Bool {
  if stored.terms(was, program_id) is none and stored.terms(db, program_id) is some(added) {
    added.layers.is_empty() or any source_id: Text {
      stored.terms(was, source_id) is some(source) and is_copy(added, source)
    }
  }
}

// An amount only means the same in the same currency, and a share was only agreed with one insurer.
pub spec fn is_copy(added: Terms, source: Terms) -> Bool {
  opaque
  added.details.currency == source.details.currency
    and if names.are_alike(added.details.insurer, source.details.insurer) returns is_renewal {
      are_copies(added.layers, source.layers, is_renewal)
    }
}

// These are the same layers with no premiums, and with nobody taking part unless it's a renewal.
spec fn are_copies(copies: [Layer], layers: [Layer], is_renewal: Bool) -> Bool {
  copies.size == layers.size and every i, layer in layers {
    (copies[i].name, copies[i].bottom, copies[i].top) == (layer.name, layer.bottom, layer.top)
      and (copies[i].id, copies[i].annual_limit) == (layer.id, layer.annual_limit)
      and copies[i].reinstatement.premium is none
      and copies[i].reinstatement.rates == layer.reinstatement.rates
      and copies[i].reinstatement.is_pro_rata == layer.reinstatement.is_pro_rata
      and if is_renewal { copies[i].shares == layer.shares } else { copies[i].shares.is_empty() }
  }
}
