// What lies below the tape while it's being made.
import ./cassette { Cassette }
import ./daily { deal_name }
import ./hand { Hand }
import ./pencils { Pencils }
import ./runs { side_length }
import ./session

pub view Desk() {
  <div class="desk">
    <div class="recorder">
      <Cassette
        label={deal_name(session.number)}
        side={:a}
        wound={session.tape.size}
        has_pencil={session.wind_back.running}
      />
    </div>
    <div class="middle">
      <Hand/>
      <p id="progress" role="status">
        "{session.tape.size} of {side_length} on the tape · {session.current.undrawn()} still to draw"
      </p>
    </div>
    <Pencils/>
  </div>
}
