// What someone did to a program, as its history keeps it.
import ./layers { Layer }
import ./program { Details }
import ./storms { Storm }

pub type Note = Text where it.char_count() <= 500, "Keep the note to 500 characters."

// `before` is none for something that was added, and a layer's `after` is none if it was removed.
pub data StormChange { before: Storm?, after: Storm }
pub data LayerChange { before: Layer?, after: Layer? }
pub data DetailsChange { before: Details, after: Details }
pub type Cause = storm(StormChange) | layer(LayerChange) | details(DetailsChange)

pub fn Cause.storm_id(self) -> Text? {
  if self is :storm(change) { change.after.id } else { none }
}

// This has no figures, so a participant can be shown it.
pub fn StormChange.headline(self) -> Text {
  before = @before else return "{@after.name} was entered"
  match (before.is_withdrawn, @after.is_withdrawn) {
    (false, true) => "{@after.name} was withdrawn"
    (true, false) => "{@after.name} was restored"
    else => "{@after.name} was revised"
  }
}

// `name` is what the reader knows the layer as. One who was taken off it isn't told its new name.
pub fn LayerChange.headline(self, name: Str) -> Text {
  match (@before, @after) {
    (none, some(_)) => "{name} was added"
    (some(_), none) => "{name} was removed"
    else => "{name} was changed"
  }
}
