// The quote's lines, and the ways to add to them.
import icons { Icon }
import extra/data_table { column }
import ../desk { show }
import ../rules/line { Line }
import ../rules/quote { Quote }
import ./line_controls { PriorityChoice, StepsChoice, UnitPrice }
import ./line_form { LineForm }
import ./mark_sent { MarkSent }
import ./paste_form { PasteForm }
import ./price_room { PriceRoom }

const usual_page_size = data_table.Query {}.page_size

type Form = closed | new_line | old_line(Line) | paste

pub view Lines() {
  var form = Form.closed

  <section class="card lines" aria-label="Lines" tabindex="-1">
    if desk.open_quote.lines.is_empty() {
      <NoLines><AddButtons form={edit @form}/></NoLines>
      <footer class="nothing-to-send"><MarkSent/></footer>
    } else {
      <header>
        <hgroup>
          <h2>"Lines"</h2>
          <p
            class="turns"
            class.out-of-turn={not desk.open_quote.out_of_turn.is_empty()}
            aria-live="polite"
          >
            {explain_turns(desk.open_quote)}
          </p>
        </hgroup>
        <StepsChoice/>
      </header>
      <LineTable on.open={@form = :old_line(value)}/>
      <footer>
        <AddButtons form={edit @form}/>
        <p>"Total" <strong class="table-total">{show(desk.deal.total)}</strong></p>
      </footer>
    }
  </section>
  match @form {
    :closed => {}
    :paste => <PasteForm on.close={@form = :closed}/>
    :new_line => <LineForm key="new" line={none} on.close={@form = :closed}/>
    :old_line(line) => <LineForm key={line.id} line={line} on.close={@form = :closed}/>
  }
}

// These are about equally long, so that the table holds still as one takes another's place.
fn explain_turns(quote: Quote) -> Text {
  asked = quote.lines.filter(line => quote.out_of_turn.has(line.id))
  who = match asked {
    [] => return "Discounts come from First lines, then Next, then Last. Locked prices stay put."
    [only] => "{only.item.name} was"
    else => "{asked.size} later lines were"
  }

  is_stopped = quote.aim == :own_limit and quote.deal().total > (quote.target else 0)
  harm = if is_stopped { "need approval" } else { "give away more" }
  "{who} asked, because an earlier line’s step would {harm}."
}

view NoLines(children: view()) {
  <div class="no-lines">
    <Icon name={icons.receipt_text}/>
    <h2>"Start with the quote you sent"</h2>
    <p class="muted">
      "Give each line its list price, its cost and the lowest price allowed. "
      "Then type the customer’s number, and drag your total toward it."
    </p>
    <div class="row">children()</div>
    if not desk.has_work_to_lose() {
      <button class="link" on.click={desk.open_sample()}>"Or open the sample"</button>
    }
  </div>
}

view AddButtons(edit form: Form) {
  <button on.click={@form = :new_line}><Icon name={icons.plus}/>"Add a line"</button>
  <button on.click={@form = :paste}><Icon name={icons.clipboard_paste}/>"Paste lines"</button>
}

view LineTable(on.open: Line) {
  live columns = [
    column("item.name", "Item", cell_class: "wrap"),
    column("item.priority", "Discount"),
    column("room", "Floor to list", has_data: false),
    column("item.quantity", "Qty"),
    // Rows that were sorted by price would jump about during a drag.
    column("price", "Unit price", sortable: false),
    column("amount", "Amount", numeric: true, has_data: false),
  ]
  live table = data_table.table(desk.open_quote.lines, line => "{line.id}", @columns)

  <data_table.Table table={@table} label="Quote lines">
    view cell(line, field) {
      match field {
        "item.name" => <Name line={line} on.open={on.open(line)}/>
        "item.priority" => <PriorityChoice line={line}/>
        "room" => <PriceRoom line={line}/>
        "item.quantity" => <span class="quantity">{line.item.quantity.with_commas()}</span>
        "price" => <UnitPrice line={line}/>
        else => <Amount line={line}/>
      }
    }
  </data_table.Table>
  if @table.page_count > 1 or desk.open_quote.lines.size > usual_page_size {
    <data_table.Footer table={@table}/>
  }
}

view Name(line: Line, on.open) {
  <div class="two-lines">
    <button class="plain name" aria-label="Edit {line.item.name}" on.click={on.open()}>
      {line.item.name}
      <Icon name={icons.pencil}/>
    </button>
    <small class="cost" class.danger={line.price < line.item.cost}>
      if line.price < line.item.cost { "Under its cost of " } else { "Cost " }
      {show(line.item.cost)}
    </small>
  </div>
}

view Amount(line: Line) {
  <div class="two-lines">
    <strong class="amount">{show(line.amount())}</strong>
    <small class="concession">
      if line.concession() > 0 { {show(-line.concession())} } else { "at list" }
    </small>
  </div>
}
