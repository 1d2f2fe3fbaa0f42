import ./fixtures { Draft, Sketch, cents_in, lines_of }

const desk = Item {
  name: "Desk",
  quantity: 2,
  list: 1_149_00,
  cost: 690_00,
  floor: 960_50,
  priority: :next,
}

fn problem(text: Str) -> Text {
  _ = read(text, :dollar) catch e { return e.message }
  ""
}

test "rows without headings are read in order, from tabs or commas" {
  expect read("Desk\t2\t$1,149.00\t690\t960.5\r\n\r\n", :dollar) == [desk]
  expect read(`Desk, 2,"1,149", 690, 960.50, 3`, :dollar) == [Item { ..desk, priority: :last }]
  expect read(" \n", :dollar).is_empty()
}

test "headings may come in any order, among others" {
  expect read("SKU,Floor,Qty,Price,List Price,Cost,Product\nD-1,960.5,2,5,1149,690,Desk", :dollar)
    == [desk]
}

test "one bad row stops them all, and is named" {
  expect problem("Desk,2,100,50,80\nLamp,1,20,10")
    == "Row 2: Floor has to be an amount like 1,250.00."
  expect problem("Item,Qty,List,Cost,Floor\nDesk,2,2000,1,100,1500")
    == "Row 2: It has more than 5 cells."
  expect problem("Desk,2,100,50,80,soon").starts_with("Row 1: Priority has to be")
  expect problem("Item,Qty,List,Cost\nDesk,2,100,50").ends_with("none is “Floor”.")
  expect problem(`"Desk,2`).starts_with("This can’t be read as CSV")
}

test "lines that are written read back" (sketches: List<Sketch>) {
  var lines = lines_of(sketches[..min(sketches.size, max_lines)])
  for i, edit line in lines {
    line.item.name = [`27" screen`, "=1+1", "Nuts, bolts", "100"][i % 4]
  }

  expect read(write(lines), :dollar) == lines.map(line => line.item)
}

test "each row that's written has its revised price, and multiplies out" (draft: Draft) {
  lines = draft.quote().lines
  rows = write(lines).lines().map(row => Text(row))
  expect rows.size == lines.size + 1
  for i, line in lines {
    cells = rows[i + 1].split('\t').list()
    quantity = cells[1].to_int() else panic("that's no quantity")
    (list, price) = (cents_in(cells[2]), cents_in(cells[6]))
    expect price == line.price and cents_in(cells[7]) == quantity * price
    expect cents_in(cells[8]) == quantity * (list - price)
  }
}

test "a number's own comma doesn't shift the cells after it" {
  expect problem("Cable, 1,200, 5, 2, 3").starts_with("Row 1: A number seems to have a comma")
}

test "a stray quotation mark doesn't make one row part of another's name" {
  expect problem("Desk\t1\t100\t50\t80\n\"\t2\t90\t40\t70\n\"\t3\t80\t30\t60")
    .starts_with("Row 2: A quotation mark")
}

test "a bad row's number counts the blank rows above it" {
  expect problem("Desk,2,100,50,80\n,,,,\nLamp,x,20,10,15").starts_with("Row 3: Quantity")
  expect problem("Desk\t2\t100\t50\t80\n\n\t\t\nLamp\tx").starts_with("Row 4: Quantity")
}

table Label | text: Str {
  plain     | "Desk"
  ditto     | `"`
  inches    | `Screen 27"`
}

table Figure | text: Str | value: Int {
  small      | "2"       | 2
  medium     | "150"     | 150
  large      | "1,200"   | 1200
}

data Written { label: Label, quantity: Figure, list: Figure, cost: Figure, floor: Figure }

test "rows that are written by hand are read as they were meant, or refused" (
  first: Written,
  second: Written,
  has_tabs: Bool,
) {
  rows = [first, second]
  lines = rows.map(row => {
    cells = [row.label.text, row.quantity.text, row.list.text, row.cost.text, row.floor.text]
    cells.join(if has_tabs { "\t" } else { ", " })
  })

  items = read(lines.join("\n"), :dollar) catch _ {
    expect rows.any(row => {
      has_comma = [row.quantity, row.list, row.cost, row.floor].has(:large)
      row.label != :plain or row.floor.value > row.list.value or (has_comma and not has_tabs)
    })

    return
  }

  expect items.size == 2
  for i, row in rows {
    expect items[i].quantity == row.quantity.value and items[i].list == row.list.value * 100
    expect items[i].cost == row.cost.value * 100 and items[i].floor == row.floor.value * 100
  }
}

test "a quoted name may still have commas and several lines" {
  expect read("\"Desk, oak,\n140, 160\",2,1149,690,960.5", :dollar)
    == [Item { ..desk, name: "Desk, oak, 140, 160" }]
}

test "a symbol in a name, or in a column that isn't read, is no other currency" {
  rows = "Item,Qty,List,Cost,Floor,Abroad\n$5 desk,2,€1149,690,960.5,£999"
  expect read(rows, :euro) == [Item { ..desk, name: "$5 desk" }]
}
