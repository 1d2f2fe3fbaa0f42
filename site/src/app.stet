import ./views/lines { Lines }

view Page() {
  <main class="page">
    <header class="masthead"><h1>"Meet the Customer’s Number"</h1></header>
    <Lines/>
  </main>
}
