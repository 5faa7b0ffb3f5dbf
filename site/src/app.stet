import ./board { Board }
import ./hand { Hand }

view Page() {
  <div class="page dark">
    <header>
      <h1>"Both Sides " <i>"of the"</i> " Tape"</h1>
    </header>
    <main>
      <Board/>
      <Hand/>
    </main>
  </div>
}
