import widgets/dialog
import widgets/shortcuts
import widgets/toasts
import widgets/tooltips
import ./copier { BrowserCopier, Copier }
import ./desk
import ./views/approval_card { ApprovalCard }
import ./views/entries { watch_presses }
import ./views/lines { Lines }
import ./views/masthead { Masthead }
import ./views/number { NumberPanel }
import ./views/offers { Offers }
import ./views/outbox { Outbox }
import ./views/typing { watch_typing }
import ./views/unsaved { AskBeforeLeaving }

with Copier = BrowserCopier {}

type Shortcut = undo | redo

const commands: List<shortcuts.Command<Shortcut>> = [
  shortcuts.Command { id: Shortcut.undo, label: "Undo", keys: "mod+z" },
  shortcuts.Command { id: Shortcut.redo, label: "Redo", keys: "mod+shift+z" },
]

fn run(shortcut: Shortcut) {
  match shortcut {
    :undo => desk.go_back()
    :redo => desk.go_forward()
  }
}

view Page() {
  var keys = shortcuts.Listener()
  live has_lines = not desk.open_quote.lines.is_empty()

  <main
    class="page"
    on.mount={
      watch_presses()
      watch_typing()
    }
    on.keydown={if @keys.press(event, commands) is some(command) { run(command) }}
  >
    if typing.has_begun { <AskBeforeLeaving/> }
    <Masthead/>
    if desk.is_unreadable {
      <p class="alert warning" role="alert">
        "Your saved quote couldn’t be read, so this is the sample."
      </p>
    }
    if @has_lines { <NumberPanel/> }
    <div class="workspace">
      <Lines/>
      if @has_lines { <aside><ApprovalCard/><Outbox/></aside> }
      if not desk.open_quote.offers.is_empty() { <Offers/> }
    </div>
    <dialog.ConfirmDialog/>
    <toasts.ToastList/>
    <tooltips.Tooltips/>
  </main>
}
