// A quote's lines as rows of a spreadsheet.
import csv
import extra/data_table/clipboard_text
import ./line { Item, Line, Priority }
import ./money { Currency, Total }
import ./quote { max_lines }
import ./typed_item { Field, TypedItem }

pub data Unreadable { message: Text }

// No more than a quote can hold, so that they can be added up.
pub type Items = List<Item> where it.size <= max_lines

pub fn list_total(items: Items) -> Total { items.sum(item => item.quantity * item.list) }

// Each field's column, counted from 0.
type Columns = Map<Field, Int>

// `read` takes these rows back, so they also serve to keep a quote's lines for another day.
pub fn write(lines: [Line]) -> Text {
  var rows: List<List<Text>> = [Field.all.map(field => Text(field.label))]
  rows[0].extend(["Revised price", "Amount", "Concession"])
  for line in lines {
    item = line.item
    rows.push([
      item.name, "{item.quantity}", plain(item.list), plain(item.cost), plain(item.floor),
      item.priority.label, plain(line.price), plain(line.amount()), plain(line.concession()),
    ])
  }

  clipboard_text.write(rows)
}

fn plain(cents: Int) -> Text { money.grouped(cents).replace(",", "") }

// Reads every row or fails, since a quote with a line left out would have the wrong total.
pub fn read(text: Str, currency: Currency) -> Items {
  rows = cells_of(text)
  start = rows.find_where(row => not is_blank(row)) else return []
  first = rows[start]
  has_headings = not first.any(cell => money.is_amount(cell))
  columns = if has_headings {
    columns_under(first)
  } else {
    Map.of(Field.all, field => (field, Int(field)))
  }

  width = if has_headings { first.size } else { Field.all.size }

  var items = List<Item>()
  for i, row in rows {
    if is_blank(row) or (i == start and has_headings) { continue }
    item = read_row(row, columns, width, is_csv(text), currency) catch e {
      fail Unreadable { message: "Row {i + 1}: {e.message}" }
    }

    items.push(item)
  }

  Items.of(items) else fail Unreadable { message: "A quote can have up to {max_lines} lines." }
}

fn is_blank(cells: [Text]) -> Bool { cells.all(cell => cell.is_blank()) }

fn is_csv(text: Str) -> Bool { not text.has('\t') }

fn cells_of(text: Str) -> List<List<Text>> {
  if not is_csv(text) { return clipboard_text.read(text) }
  csv.rows(text, ',') catch e {
    fail Unreadable { message: "This can’t be read as CSV: {e}" }
  }
}

// If a sheet has several of a field's headings, the first one here wins.
table headings(field: Field) -> Str {
  :item     => "item,name,product,description"
  :quantity => "quantity,qty,units"
  :list     => "list price,list,unit price,price"
  :cost     => "unit cost,cost"
  :floor    => "floor,floor price,lowest price,minimum price,min price"
  :priority => "priority"
}

fn columns_under(row: [Text]) -> Columns {
  names = row.map(cell => cell.trim().lower_ascii())
  var columns: Columns = Map()
  for field in Field.all {
    found = headings(field)
      .split(',')
      .list()
      .filter_map(heading => names.find_where(name => name == heading))
    if found.first() is some(column) {
      columns[field] = column
    } else if field != :priority {
      fail Unreadable { message: "The first row looks like headings, but none is “{field.label}”." }
    }
  }

  columns
}

fn read_row(
  row: [Text],
  columns: Columns,
  width: Size,
  has_commas: Bool,
  currency: Currency,
) -> Item {
  // In CSV, the comma of an amount such as 1,250 would shift each cell after it.
  if row.size > width and not is_blank(row[width..]) {
    fail Unreadable { message: "It has more than {width} cells." }
  }

  if has_commas and has_split_number(row) {
    fail Unreadable { message: "A number seems to have a comma in it. Write 1,250 as 1250." }
  }

  if row.any(cell => holds_a_row(cell)) {
    fail Unreadable { message: "A quotation mark runs this row into the next. Take it out." }
  }

  typed = TypedItem {
    name: cell_for(:item, row, columns),
    quantity: cell_for(:quantity, row, columns),
    list: cell_for(:list, row, columns),
    cost: cell_for(:cost, row, columns),
    floor: cell_for(:floor, row, columns),
    priority: read_priority(cell_for(:priority, row, columns)),
  }

  typed.item(currency) catch mistake { fail Unreadable { message: mistake.message } }
}

// As in "Cable, 1,200, 5", where the commas between cells are the ones with a space after them.
fn has_split_number(row: [Text]) -> Bool {
  for i in 1..row.size {
    if row[i - 1].starts_with(" ") and money.is_amount("{row[i - 1]},{row[i]}") { return true }
  }

  false
}

// A quotation mark that starts a cell, such as a ditto mark, takes in everything up to the next
// one.
fn holds_a_row(cell: Str) -> Bool {
  (first, some(_)) = cell.cut('\n') else return false
  first.replace("\t", ",").split(',').list().count(part => money.is_amount(part)) >= 4
}

fn cell_for(field: Field, row: [Text], columns: Columns) -> Text {
  column = columns.get(field) else return ""
  row.get(column) else ""
}

fn read_priority(cell: Str) -> Priority {
  match cell.trim().lower_ascii() {
    "first" | "1" => :first
    "next" | "2" | "" => :next
    "last" | "3" => :last
    else => fail Unreadable { message: "Priority has to be First, Next or Last, or 1, 2 or 3." }
  }
}
