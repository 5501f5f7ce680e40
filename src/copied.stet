// What a new program may start with, for claims. None of this runs.
import ../share/layers { Layer }
import ../share/names
import ./state { State, Terms }
import ./stored

// A program that's in `db` but wasn't in `was` has no layers, or a copy of another program's.
pub spec fn starts_soundly(was: State, db: State, program_id: Str) -> Bool {
  if stored.terms(was, program_id) is none and stored.terms(db, program_id) is some(added) {
    added.layers.is_empty() or any source_id: Text {
      stored.terms(was, source_id) is some(source) and is_copy(added, source)
    }
  }
}

// An amount only means the same in the same currency, and a share was only agreed with one insurer.
pub spec fn is_copy(added: Terms, source: Terms) -> Bool {
  is_renewal = names.are_alike(added.details.insurer, source.details.insurer)
  added.details.currency == source.details.currency
    and added.layers.size == source.layers.size
    and every i, layer in added.layers {
      Layer { ..layer, shares: [] } == Layer { ..source.layers[i], shares: [] }
        and if is_renewal {
          layer.shares == source.layers[i].shares
        } else {
          layer.shares.is_empty()
        }
    }
}
