// The offers that she has sent, each of which she can read again.
import browser
import fields
import icons { Icon }
import locale
import extra/data_table { column }
import widgets/dialog
import ../desk
import ../rules/offer { Offer }
import ./outbox { copy_or_select }

// An offer as the table shows it, in the currency that it was sent in.
data Summary { number: Int, date: Text, target: Text, total: Text, change: Text }
Summary is fields.Fields

fn summaries(offers: [Offer]) -> List<Summary> {
  List.filled_by(offers.size, i => {
    (offer, currency) = (offers[i], offers[i].currency)
    Summary {
      number: i + 1,
      date: locale.date(offer.date),
      target: offer.target.map(target => currency.show(target)) else "–",
      total: currency.show(offer.total()),
      change: if i == 0 { "–" } else { currency.show_rise(offer.total() - offers[i - 1].total()) },
    }
  })
}

pub view Offers() {
  var opened: (Int, Text)? = none
  live columns = [
    column("offer", "Offer", has_data: false),
    column("date", "Date", sortable: false),
    column("target", "Their number then", sortable: false, numeric: true),
    column("total", "Total", sortable: false, numeric: true),
    column("change", "Change", sortable: false, numeric: true),
  ]
  live table = data_table.table(summaries(desk.open_quote.offers), row => "{row.number}", @columns)

  fn open(number: Int) { @opened = (number, desk.open_quote.offers[number - 1].text) }

  <section class="card offers" aria-label="Offers sent">
    <header><h2>"Offers sent"</h2><TakeBack/></header>
    <data_table.Table table={@table} label="Offers">
      view cell(row, field) {
        if field == "offer" {
          <button
            class="link read"
            aria-label="Read offer {row.number}"
            on.click={open(row.number)}
          >
            <Icon name={icons.file_text}/>"Offer {row.number}"
          </button>
        } else {
          "{@table.cell_text(row, field)}"
        }
      }
    </data_table.Table>
  </section>
  if @opened is some((number, text)) {
    <SentText number={number} text={text} on.close={@opened = none}/>
  }
}

view TakeBack() {
  action take_back() {
    skip if running

    seen = copy desk.open_quote
    count = seen.offers.size
    ruler = if count == 1 { "List prices rule" } else { "Offer {count - 1} rules" }
    agrees = await dialog.confirm(
      "Take back offer {count}?",
      detail: "It leaves the list of offers. {ruler} again, and prices are revised, so some may rise.",
      accept: "Take it back",
      is_destructive: true,
    )
    if agrees { desk.apply_as_seen(seen, :take_back) }
  }

  <button class="small" on.click={take_back()}>
    "Take back offer {desk.open_quote.offers.size}"
  </button>
}

view SentText(number: Int, text: Text, on.close) {
  var preview: HTMLElement? = none

  <dialog.Dialog class="sent-offer" aria-labelledby="sent-title" on.close={on.close()}>
    <h2 id="sent-title">"Offer {number}, as it was sent"</h2>
    <div class="sent-text" tabindex="0" on.mount={@preview = element}>{text}</div>
    <footer>
      <button on.click={on.close()}>"Close"</button>
      <button class="primary" on.click={await copy_or_select(text, @preview)}>
        <Icon name={icons.clipboard_copy}/>"Copy this offer"
      </button>
    </footer>
  </dialog.Dialog>
}
