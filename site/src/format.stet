// How figures and dates are written.
import locale
import ../../share/program { Details }

pub fn period(details: Details) -> Text {
  "{locale.date(details.first_day)} to {locale.date(details.last_day())}"
}
