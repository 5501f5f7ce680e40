// Sorts out what a change moved, for the preview, the history and notices alike.
import locale
import ../../share/movements { Moved }
import ../../share/statement { Shift }

pub fn losses_in<T: Moved + Copy + Owned>(moved: [T]) -> List<T> {
  moved.filter(it => it.loss_change() != 0)
}

pub fn premiums_in<T: Moved + Copy + Owned>(moved: [T]) -> List<T> {
  moved.filter(it => it.premium_change() != 0)
}

// The names of the storms that a change to another one reached, if there are any. `shifts` has each
// storm once.
pub fn knocked_on(shifts: [Shift]) -> Text? {
  others = shifts.filter(shift => shift.is_knock_on).map(shift => Text(shift.event.name))
  if others.is_empty() { none } else { locale.list(others) }
}
