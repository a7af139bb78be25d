import fields
import extra/data_table { table }

const usual_page_size = 25

// A sortable table, with buttons for its pages only once it needs them. One that `has_amounts`
// turns to cards sooner, since scrolling it would cut them short.
pub view Listing<T: fields.Fields + Owned + Copy>(
  rows: table<T>,
  label: Str,
  empty: Str,
  cell: view(T, Text),
  cards: Bool = true,
  pins_first: Bool = false,
  has_amounts: Bool = false,
) {
  <data_table.Table
    table={rows}
    label={label}
    empty={empty}
    class.pin-first={pins_first}
    class.in-pane={has_amounts}
    cards={cards}
    cell={cell}
  />
  if rows.page_count > 1 or rows.page.size > usual_page_size {
    <data_table.Footer table={rows} label={label}/>
  }
}
