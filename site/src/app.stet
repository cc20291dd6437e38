import ./views/marked_minutes { MarkedMinutes }

view Page() {
  <main class="flow">
    <h1>"Council Minutes to Votes"</h1>
    <MarkedMinutes/>
  </main>
}
