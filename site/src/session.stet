// The player's tapes, and the one that's on the table. The address says which that is.
import locale
import router
import time
import ./daily
import ./deck { DealNumber }
import ./dj
import ./friends
import ./game { CardId, End, Move }
import ./label { LabelEdit }
import ./library { Library, Mixtape }
import ./saving/keeper { keeper }
import ./saving/older_storage
import ./saving/own_ledger { OwnLedger }
import ./score { Outcome }
import ./sound

live saves = keeper<OwnLedger>(:player, older_storage.lists)

// This is read once, so midnight doesn't take a tape away from someone who's making it.
var opening_deal = todays_deal()
var picked: CardId? = none

pub live linked_deal = read_deal(router.query("deal"))
pub live has_bad_link = router.query("deal") is not none and @linked_deal is none
pub live number = @linked_deal else @opening_deal

pub live all_tapes = @saves.shown.tapes
pub live has_damaged_tapes = @saves.has_damaged_tapes
pub live has_unsaved = not @saves.unsaved.is_empty()

pub live mixtape = @saves.shown.tape(@number)
pub live current = @mixtape.game()
pub live outcome = outcome_of(@number)
pub live tape = @current.tape()
pub live hand = @current.hand()

// The DJ's tape has this deal's backs on it, so until the flip the views get only its total.
live dj_tape = dj.play(deck.deal(@number))
pub live dj_points = @dj_tape.points()
pub live dj_outcome = if @current.is_flipped { some(@dj_tape) } else { none }

// The card that goes on next. It's the first in the hand until the player picks another.
pub live chosen = @hand.first_where(card => card.id == @picked) else @hand[0]

// This takes a deal and not a game or a tape, since a view could flip a copy of either.
pub fn outcome_of(deal: DealNumber) -> Outcome? { score.outcome(@saves.shown.tape(deal).game()) }

fn read_deal(text: Text?) -> DealNumber? { DealNumber.of(try text?.to_int()) }

pub fn todays_deal() -> DealNumber {
  now = Clock.now()
  daily.deal_of(locale.local_date(now) else time.date(now))
}

pub fn open(number: DealNumber) {
  @picked = none
  router.push("?deal={number}")
}

pub fn open_random() { open(1 + Random.below(daily.last_random_deal)) }

// This saves friends' unsaved tapes too. The reverse isn't so, since no link may change the
// player's.
fn change<R: Owned>(deal: DealNumber, make_change: pure fn(edit Library) -> R) -> R {
  answer = @saves.change(deal, make_change)
  friends.save_again()
  answer
}

fn play(move: Move) -> Bool {
  deal = @number
  change(deal, tapes => tapes.play(deal, move))
}

pub fn pick(id: CardId) { @picked = id }

pub fn add(id: CardId, end: End) {
  card = @hand.first_where(held => held.id == id) else return
  if not play(:add(id, end)) { return }
  @picked = none
  sound.play_song(card.front)
}

pub fn rewind() {
  newest = @current.newest()
  if not play(:rewind) { return }
  @picked = newest
  sound.play_rewind()
  wind_back()
}

pub fn flip() -> Bool { play(:flip) }

pub fn relabel(written: LabelEdit) {
  deal = @number
  change(deal, tapes => tapes.relabel(deal, written))
}

pub fn record_over(shown: Mixtape) -> Bool {
  change(shown.number, tapes => tapes.record_over(shown))
}

// While this runs, the pencil is drawn in the cassette's reel.
pub action wind_back() {
  restart if running

  await sleep(1s)
}
