// What lies below the tape while it's being made.
import icons { Icon }
import ./cassette { Cassette }
import ./daily { deal_name }
import ./friends
import ./hand { Hand }
import ./pencils { Pencils }
import ./runs { side_length }
import ./session

pub view Desk(on.play) {
  <div class="desk">
    <div class="recorder">
      <Cassette
        label={deal_name(session.number)}
        side={:a}
        wound={session.tape.size}
        has_pencil={session.wind_back.running}
      />
    </div>
    <div class="middle">
      if session.current.is_full() { <Ready on.play={on.play()}/> } else { <Hand/> }
      <p id="target">"Beat the DJ's " <b>{session.dj_points}</b> ", over both sides"</p>
      if not friends.sealed.is_empty() { <SealedTapes/> }
      <p id="progress" role="status">
        "{session.tape.size} of {side_length} on the tape · {session.current.undrawn()} still to draw"
      </p>
    </div>
    <Pencils/>
  </div>
}

// A long list scrolls, so that it doesn't push the pencils off a phone's screen.
view SealedTapes() {
  <ul id="sealed" aria-label="Friends' tapes, sealed until you play yours" tabindex="0">
    for at, tape in friends.sealed key at {
      <li>
        <Icon name={icons.lock}/>
        <span>
          <bdi>{tape.name}</bdi>" scored "<b>{tape.points}</b>
          if tape.take_name is some(name) { " ({name})" }
        </span>
      </li>
    }
  </ul>
}

view Ready(on.play) {
  <div class="ready">
    <h2>"The tape is full"</h2>
    <button class="primary" autofocus on.click={on.play()}>
      <Icon name={icons.play} fill="currentColor"/>"Play the tape"
    </button>
    <p>"Once it plays, there's no rewinding."</p>
  </div>
}
