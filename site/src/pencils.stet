// The pencils, each of which rewinds the tape by one card.
import ./cassette { Pencil }
import ./game { pencil_count }
import ./session

// A double click spends only one.
pub view Pencils() {
  live left = session.current.pencils
  live newest = session.tape.first_where(card => card.id == session.current.newest())

  <div class="pencils">
    <div class="box" role="img" aria-label="{@left.with_noun("pencil", "pencils")} left">
      for i in 0..pencil_count {
        <div class.spent={i >= @left}><Pencil/></div>
      }
    </div>
    <div class="control">
      <button
        disabled={not session.current.can_rewind()}
        on.click={if event.click_count <= 1 { session.rewind() }}
      >
        "Rewind"
      </button>
      <small id="rewind-hint">
        if @left == 0 {
          "No pencils left."
        } else if @newest is some(card) {
          "Spend a pencil to pull back {card.front.title}."
        } else {
          "Each pencil pulls back the newest card."
        }
      </small>
    </div>
  </div>
}
