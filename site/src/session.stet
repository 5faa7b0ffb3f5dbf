// The player's tapes, and the one that's on the table. The address says which that is.
import locale
import router
import storage
import time
import widgets/toasts
import ./daily { deal_name }
import ./deck { DealNumber }
import ./dj
import ./friends
import ./game { CardId, End, Move }
import ./label { LabelEdit }
import ./library { Backlog, Library, Mixtape }
import ./score { Outcome }
import ./sound

const tapes_key = "tapes"

live saved = storage.slot(tapes_key, Library(), from_text: library.read, shows_notice: false)

// From a failed save until the next that works, the slot ignores other tabs, and this follows them.
var backlog: Backlog? = none
var text_last_read: Text? = none
live other_tabs = storage.watch(tapes_key, on.outside_change: catch_up())
live collection = @backlog?.library() else @saved.value

// This is read once, so midnight doesn't take a tape away from someone who's making it.
var opening_deal = todays_deal()
var picked: CardId? = none

pub live linked_deal = read_deal(router.query("deal"))
pub live has_bad_link = router.query("deal") is not none and @linked_deal is none
pub live number = @linked_deal else @opening_deal

pub live all_tapes = @collection.tapes
pub live has_damaged_tapes = @saved.is_unreadable or not @collection.set_aside.is_empty()
pub live has_unsaved = @backlog is some(backlog) and not backlog.is_empty()
pub live mixtape = @collection.tape(@number)
pub live current = @mixtape.game()
pub live outcome = outcome_of(@number)
pub live tape = @current.tape()
pub live hand = @current.hand()

// The DJ's tape has this deal's backs on it, so until the flip the views get only its total.
live dj_tape = dj.play(deck.deal(@number))
pub live dj_points = @dj_tape.points()
pub live dj_outcome = if @current.is_flipped { some(@dj_tape) } else { none }

// The card that goes on next. It's the first in the hand until the player picks another.
pub live chosen = @hand.first_where(card => card.id == @picked) else @hand[0]

// This takes a deal and not a game or a tape, since a view could flip a copy of either.
pub fn outcome_of(deal: DealNumber) -> Outcome? { score.outcome(@collection.tape(deal).game()) }

fn read_deal(text: Text?) -> DealNumber? { DealNumber.of(try text?.to_int()) }

pub fn todays_deal() -> DealNumber {
  now = Clock.now()
  daily.deal_of(locale.local_date(now) else time.date(now))
}

pub fn open(number: DealNumber) {
  @picked = none
  router.push("?deal={number}")
}

pub fn open_random() { open(1 + Random.below(daily.last_random_deal)) }

// Text that can't be read has no tapes to keep, and the slot sets it aside as it saves.
fn read_storage() -> Library {
  @text_last_read = Storage.get(:local, tapes_key)
  text = @text_last_read else return Library()
  library.read(text) else Library()
}

fn catch_up() {
  // Years of tapes are slow to read, so that waits until they've changed.
  if edit @backlog is some(backlog) and Storage.get(:local, tapes_key) != @text_last_read {
    for deal in backlog.catch_up(read_storage()) {
      toasts.show(
        "Another tab has saved a tape ({deal_name(deal)}), so your unsaved changes to it here were dropped.",
        kind: :warning,
        duration: 0s,
      )
    }
  }
}

// Changes one deal's tape, and saves it along with any that couldn't be saved before.
fn change<R: Owned>(deal: DealNumber, make_change: pure fn(edit Library) -> R) -> R {
  // A tab can miss a save, as when it's frozen.
  catch_up()
  answer = if @backlog is some(backlog) {
    var tapes = backlog.library()
    answer = make_change(edit tapes)

    // The slot's `change` would go on failing if another tab has saved since the failure.
    @saved.set(tapes)
    answer
  } else {
    @saved.change(make_change)
  }

  if @saved.has_failed {
    var unsaved = @backlog else Backlog(read_storage())
    unsaved.hold(@saved.value.tape(deal))
    @backlog = unsaved
  } else {
    @backlog = none
  }

  friends.save_again()
  answer
}

fn play(move: Move) -> Bool {
  deal = @number
  change(deal, tapes => tapes.play(deal, move))
}

pub fn pick(id: CardId) { @picked = id }

pub fn add(id: CardId, end: End) {
  card = @hand.first_where(held => held.id == id) else return
  if not play(:add(id, end)) { return }
  @picked = none
  sound.play_song(card.front)
}

pub fn rewind() {
  newest = @current.newest()
  if not play(:rewind) { return }
  @picked = newest
  sound.play_rewind()
  wind_back()
}

pub fn flip() -> Bool { play(:flip) }

pub fn relabel(written: LabelEdit) {
  deal = @number
  change(deal, tapes => tapes.relabel(deal, written))
}

pub fn record_over(shown: Mixtape) -> Bool {
  change(shown.number, tapes => tapes.record_over(shown))
}

// While this runs, the pencil is drawn in the cassette's reel.
pub action wind_back() {
  restart if running

  await sleep(1s)
}
