// What a new program may start with, for claims. None of this runs.
import ./state { State, Terms }
import ./stored

// A program that's in `db` but wasn't in `was` has no layers, or a copy of another program's.
pub spec fn starts_soundly(was: State, db: State, program_id: Str) -> Bool {
  if stored.terms(was, program_id) is none and stored.terms(db, program_id) is some(added) {
    added.layers.is_empty() or any source_id: Text {
      stored.terms(was, source_id) is some(source) and is_copy(added, source)
    }
  }
}

// An amount only means the same in the same currency.
pub spec fn is_copy(added: Terms, source: Terms) -> Bool {
  added.details.currency == source.details.currency and added.layers == source.layers
}
