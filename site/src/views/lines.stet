// The table of the quote's lines.
import extra/data_table { column }
import ../desk { show }
import ../rules/line { Line }
import ./line_controls { PriorityChoice, StepsChoice, UnitPrice }
import ./price_room { PriceRoom }

pub view Lines() {
  live columns = [
    column("item.name", "Item", cell_class: "wrap"),
    column("item.priority", "Discount"),
    column("room", "Floor to list", cell_class: "room-cell", has_data: false),
    column("item.quantity", "Qty"),
    // Rows that were sorted by price would jump about during a drag.
    column("price", "Unit price", sortable: false),
    column("amount", "Amount", numeric: true, has_data: false),
  ]
  live table =
    data_table.table(desk.open_quote.lines, line => "{line.id}", @columns, is_paged: false)

  <section class="card lines" aria-label="Lines">
    <header>
      <hgroup>
        <h2>"Lines"</h2>
        <p>"Discounts come from First lines, then Next, then Last. Locked prices stay put."</p>
      </hgroup>
      <StepsChoice/>
    </header>
    <data_table.Table table={@table} label="Quote lines" class="in-pane">
      view cell(line, field) {
        match field {
          "item.name" => <Name line={line}/>
          "item.priority" => <PriorityChoice line={line}/>
          "room" => <PriceRoom line={line}/>
          "item.quantity" => <span class="quantity">{line.item.quantity.with_commas()}</span>
          "price" => <UnitPrice line={line}/>
          else => <Amount line={line}/>
        }
      }
    </data_table.Table>
    <footer>
      <span>"Total"</span><strong class="table-total">{show(desk.deal.total)}</strong>
    </footer>
  </section>
}

view Name(line: Line) {
  <div class="two-lines">
    <strong class="name">{line.item.name}</strong>
    <small class="cost" class.danger={line.price < line.item.cost}>
      if line.price < line.item.cost { "Under its cost of " } else { "Cost " }
      {show(line.item.cost)}
    </small>
  </div>
}

view Amount(line: Line) {
  <div class="two-lines">
    <strong class="amount">{show(line.amount())}</strong>
    <small class="concession">
      if line.concession() > 0 { {show(-line.concession())} } else { "at list" }
    </small>
  </div>
}
