// What she copies out, shown just as it will be pasted.
import browser
import icons { Icon }
import widgets/tabs
import widgets/toasts
import ../copier { Copier }
import ../desk
import ../rules/letters
import ../rules/quote { Quote }
import ../rules/sheet
import ./mark_sent { MarkSent }

table Reader  | label: Str    | button: Str {
  customer    | "Customer"    | "Copy the revised quote"
  manager     | "Manager"     | "Copy the manager’s note"
  spreadsheet | "Spreadsheet" | "Copy the rows"
}

fn Reader.text(self, quote: Quote) -> Text {
  match self {
    :customer => letters.for_customer(quote)
    :manager => letters.for_manager(quote)
    :spreadsheet => sheet.write(quote.lines)
  }
}

pub view Outbox() {
  var reader = Reader.customer
  var preview: HTMLElement? = none

  <section class="card outbox" aria-label="Copy out">
    <tabs.Tabs
      id="outbox"
      aria-label="Who it’s for"
      items={Reader.all}
      selected={@reader}
      on.select={@reader = value}
    >
      view label(choice) { {choice.label} }
    </tabs.Tabs>
    <button
      class="primary"
      on.click={await copy_or_select(@reader.text(desk.open_quote), @preview)}
    >
      <Icon name={icons.clipboard_copy}/>{@reader.button}
    </button>
    <Caution reader={@reader}/>
    if @reader == :customer { <MarkSent/> }
    <tabs.Panel
      id="outbox"
      class="letter"
      class.cells={@reader == :spreadsheet}
      on.mount={@preview = element}
    >
      {@reader.text(desk.open_quote)}
    </tabs.Panel>
  </section>
}

// `preview` shows the text, and is selected if the browser won't copy it.
pub fn copy_or_select(text: Text, preview: HTMLElement?) {
  if (await Copier.write(text)) is :copied {
    toasts.show("Copied.", kind: :success)
  } else {
    if preview is some(element) { select_text(element) }
    toasts.show(
      "This browser wouldn’t copy it. The text is selected, so press Ctrl+C or ⌘C.",
      kind: :error,
    )
  }
}

fn select_text(element: HTMLElement) {
  element.focus()
  if document.get_selection() is some(selection) { selection.select_all_children(element) }
}

view Caution(reader: Reader) {
  if reader != :customer {
    <small class="caution warning">"This has your costs and floors. Keep it in the company."</small>
  } else if desk.open_quote.needs_approval() {
    <small class="caution warning">"Get your manager’s approval before you send this."</small>
  } else {
    <small class="caution muted">"Your costs, floors and margin are left out."</small>
  }
}
