// The player's tapes, and the one that's on the table. The address says which that is.
import locale
import router
import storage
import time
import widgets/toasts
import ./daily { deal_name }
import ./deck { DealNumber }
import ./dj
import ./drawer { drawer, put_away }
import ./friends
import ./game { CardId, End, Move }
import ./label { LabelEdit }
import ./library { Backlog, Filed, Library, Mixtape }
import ./player_name
import ./saving/older { OlderTapes, read_tapes }
import ./score { Outcome }
import ./sound

const tapes_key = "tapes"

// Earlier releases saved every tape in this one list. A browser puts off writing a large text to
// the disk, and all that follows it, so now a tape that changes is filed by itself.
live older = storage.slot(tapes_key, OlderTapes(), from_text: read_tapes, shows_notice: false)
live filed = drawer<Filed>("tape/")
live saved = library.with_filed(@older.value, @filed.all)

// The keys of both begin with this.
live other_tabs = storage.watch("tape", on.outside_change: catch_up())

// There's one only while this tab has a tape that it couldn't save.
var backlog: Backlog? = none
live collection = @backlog?.library() else @saved

// This is read once, so midnight doesn't take a tape away from someone who's making it.
var opening_deal = todays_deal()
var picked: CardId? = none

pub live linked_deal = read_deal(router.query("deal"))
pub live has_bad_link = router.query("deal") is not none and @linked_deal is none
pub live number = @linked_deal else @opening_deal

pub live all_tapes = @collection.tapes

pub live has_damaged_tapes =
  @older.is_unreadable or @filed.has_unreadable or not @older.value.set_aside.is_empty()

pub live has_unsaved = @backlog is not none
pub live mixtape = @collection.tape(@number)
pub live current = @mixtape.game()
pub live outcome = outcome_of(@number)
pub live tape = @current.tape()
pub live hand = @current.hand()

// The DJ's tape has this deal's backs on it, so until the flip the views get only its total.
live dj_tape = dj.play(deck.deal(@number))
pub live dj_points = @dj_tape.points()
pub live dj_outcome = if @current.is_flipped { some(@dj_tape) } else { none }

// The card that goes on next. It's the first in the hand until the player picks another.
pub live chosen = @hand.first_where(card => card.id == @picked) else @hand[0]

// This takes a deal and not a game or a tape, since a view could flip a copy of either.
pub fn outcome_of(deal: DealNumber) -> Outcome? { score.outcome(@collection.tape(deal).game()) }

fn read_deal(text: Text?) -> DealNumber? { DealNumber.of(try text?.to_int()) }

pub fn todays_deal() -> DealNumber {
  now = Clock.now()
  daily.deal_of(locale.local_date(now) else time.date(now))
}

pub fn open(number: DealNumber) {
  @picked = none
  router.push("?deal={number}")
}

pub fn open_random() { open(1 + Random.below(daily.last_random_deal)) }

fn catch_up() {
  @older.read_again()
  @filed.read_again()
  for deal in settle_backlog() {
    toasts.show(
      "Another tab has saved a tape ({deal_name(deal)}), so your unsaved changes to it here were dropped.",
      kind: :warning,
      duration: 0s,
    )
  }
}

// Lets go of each unsaved tape whose deal has been saved since, and returns those deals.
fn settle_backlog() -> List<DealNumber> {
  var unsaved = @backlog else return []
  settled = unsaved.catch_up(@saved)
  @backlog = if unsaved.to_save().is_empty() { none } else { unsaved }
  settled
}

// Changes one deal's tape, and saves it along with any that couldn't be saved before.
fn change<R: Owned>(deal: DealNumber, make_change: pure fn(edit Library) -> R) -> R {
  // A tab can miss a save, as when it's frozen.
  catch_up()
  var tapes = copy @collection
  answer = make_change(edit tapes)

  var unsaved = @backlog else Backlog(@saved)
  unsaved.hold(tapes.tape(deal))
  for tape in unsaved.to_save() { @filed.put(tape.filed_among(@filed.all)) }
  if @older.is_unreadable { put_away(tapes_key) }
  @backlog = unsaved
  _ = settle_backlog()

  friends.save_again()
  player_name.save_again()
  answer
}

fn play(move: Move) -> Bool {
  deal = @number
  change(deal, tapes => tapes.play(deal, move))
}

pub fn pick(id: CardId) { @picked = id }

pub fn add(id: CardId, end: End) {
  card = @hand.first_where(held => held.id == id) else return
  if not play(:add(id, end)) { return }
  @picked = none
  sound.play_song(card.front)
}

pub fn rewind() {
  newest = @current.newest()
  if not play(:rewind) { return }
  @picked = newest
  sound.play_rewind()
  wind_back()
}

pub fn flip() -> Bool { play(:flip) }

pub fn relabel(written: LabelEdit) {
  deal = @number
  change(deal, tapes => tapes.relabel(deal, written))
}

pub fn record_over(shown: Mixtape) -> Bool {
  change(shown.number, tapes => tapes.record_over(shown))
}

// While this runs, the pencil is drawn in the cassette's reel.
pub action wind_back() {
  restart if running

  await sleep(1s)
}
