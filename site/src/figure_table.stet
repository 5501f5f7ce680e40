// A table of amounts, with a title for each row and totals at its foot.
import fields
import extra/data_table
import ../../share/money { Currency }
import ./format

// `figures` has one amount for each of the table's headings.
pub data FigureRow { id: Text, title: Text, note: Text = "", figures: List<Int> }

pub FigureRow is fields.Fields

// The figures in column `changes_from` and later ones are changes, so they're shown with their
// signs. With `links_under`, each row is a link to that address followed by its id.
pub view FigureTable(
  label: Str,
  rows_heading: Str,
  headings: List<Text>,
  rows: List<FigureRow>,
  currency: Currency,
  total_label: Str? = "Total",
  changes_from: Size? = none,
  empty: Str = "",
  links_under: Href? = none,
) {
  live columns = columns_for(rows_heading, headings)
  live lines = if rows.size > 1 and total_label is some(title) {
    rows + [total_of(rows, title)]
  } else {
    rows
  }

  live one_page = data_table.Query { page_size: max(1, @lines.size) }
  live table = data_table.table(@lines, row => row.id, @columns, @one_page)

  <data_table.Table
    table={@table}
    label={label}
    empty={empty}
    class="figure-table two-line pin-first"
  >
    view cell(row, field) {
      if field.to_int() is some(column) {
        is_change = changes_from is some(first) and column >= first
        <Figure amount={row.figures.get(column) else 0} currency={currency} is_change={is_change}/>
      } else if row.id == total_id {
        <span class="total">{row.title}</span>
      } else {
        if links_under is some(base) {
          <a class="row-link" href="{base}/{row.id}">{row.title}</a>
        } else {
          {row.title}
        }
        if not row.note.is_empty() { <small>{row.note}</small> }
      }
    }
  </data_table.Table>
}

// No other row has a blank id.
const total_id = ""

fn total_of(rows: [FigureRow], title: Str) -> FigureRow {
  figures = List.filled_by(rows[0].figures.size, column => rows.sum(row => row.figures[column]))
  FigureRow { id: total_id, title, figures }
}

// The rows' order means something, as when it's by date, so no column sorts. A figure's column is
// named for its position.
fn columns_for(rows_heading: Str, headings: [Text]) -> List<data_table.Column> {
  var columns: List<data_table.Column> = [data_table.column("title", rows_heading, sortable: false)]
  for position, heading in headings {
    columns.push(data_table.column("{position}", heading, numeric: true, has_data: false))
  }

  columns
}

view Figure(amount: Int, currency: Currency, is_change: Bool) {
  if amount == 0 {
    <span class="muted">"–"</span>
  } else if is_change {
    <span class="amount" class.rise={amount > 0} class.fall={amount < 0}>
      {format.change(amount, currency)}
    </span>
  } else {
    <span class="amount">{format.money(amount, currency)}</span>
  }
}
