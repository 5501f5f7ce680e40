// A table of amounts, with a title for each row and totals at its foot.
import fields
import extra/data_table
import ../../share/money { Currency }
import ./format

// `figures` has one amount for each of the table's headings.
pub data FigureRow { id: Text, title: Text, note: Text = "", figures: List<Int> }

pub FigureRow is fields.Fields

// The figures in column `changes_from` and later ones are changes, so they're shown with their
// signs. `title` draws a row's title, as to make it a link.
pub view FigureTable(
  label: Str,
  rows_heading: Str,
  headings: List<Text>,
  rows: List<FigureRow>,
  currency: Currency,
  total_label: Str? = "Total",
  changes_from: Size? = none,
  empty: Str = "",
  title: view(FigureRow) = view(row) { {row.title} },
) {
  live columns = columns_for(rows_heading, headings)
  live table = data_table.table(rows, row => row.id, @columns, data_table.Query {
    page_size: max(1, rows.size),
  })

  fn is_change(column: Int) -> Bool { changes_from is some(first) and column >= first }

  <data_table.Table
    table={@table}
    label={label}
    empty={empty}
    cards={false}
    class="figure-table two-line pin-first"
  >
    view body() {
      <data_table.Rows table={@table}>
        view row(index, line) {
          <data_table.TableRow table={@table} index={index} row={line}>
            view cell(record, field) {
              if field.to_int() is some(column) {
                <Figure
                  amount={record.figures.get(column) else 0}
                  currency={currency}
                  is_change={is_change(column)}
                />
              } else {
                title(record)
                if not record.note.is_empty() { <small>{record.note}</small> }
              }
            }
          </data_table.TableRow>
        }
      </data_table.Rows>
      if total_label is some(text) and rows.size > 1 {
        <tr class="total">
          <td>{text}</td>
          for column in 0..headings.size {
            total = rows.sum(row => row.figures.get(column) else 0)
            <td><Figure amount={total} currency={currency} is_change={is_change(column)}/></td>
          }
        </tr>
      }
    }
  </data_table.Table>
}

// The rows' order means something, as when it's by date, so no column sorts. A figure's column is
// named for its position.
fn columns_for(rows_heading: Str, headings: [Text]) -> List<data_table.Column> {
  var columns: List<data_table.Column> = [data_table.column("title", rows_heading, sortable: false)]
  for position, heading in headings {
    columns.push(data_table.column("{position}", heading, numeric: true, has_data: false))
  }

  columns
}

pub view Figure(amount: Int, currency: Currency, is_change: Bool = false) {
  if amount == 0 {
    <span class="muted">"–"</span>
  } else if is_change {
    <span class={if amount > 0 { "rise" } else { "fall" }}>
      {format.change(amount, currency)}
    </span>
  } else {
    {format.money(amount, currency)}
  }
}
