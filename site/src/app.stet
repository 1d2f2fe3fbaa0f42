import widgets/toasts
import widgets/tooltips
import ./views/approval_card { ApprovalCard }
import ./views/lines { Lines }
import ./views/number { NumberPanel }
import ./views/outbox { Outbox }

view Page() {
  <main class="page">
    <header class="masthead"><h1>"Meet the Customer’s Number"</h1></header>
    <NumberPanel/>
    <div class="workspace">
      <Lines/>
      <aside>
        <ApprovalCard/>
        <Outbox/>
      </aside>
    </div>
    <toasts.ToastList/>
    <tooltips.Tooltips/>
  </main>
}
