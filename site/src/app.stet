import ./board { Board }
import ./desk { Desk }
import ./legend { Legend }

view Page() {
  <div class="page dark">
    <header>
      <h1>"Both Sides " <i>"of the"</i> " Tape"</h1>
    </header>
    <main>
      <Board/>
      <Desk/>
      <Legend/>
    </main>
  </div>
}
