// Takes a friend's tape out of the page's address.
import router
import ./deck { DealNumber }
import ./friends
import ./inbox { Inbox }
import ./link
import ./saving/older { OlderFriends }
import ./session

pub var links_opened = 0

// What's said of the last link if its tape was damaged, for as long as its deal stays open.
pub var warning: (DealNumber, Text)? = none

// The address is cleared in place, so that neither a reload nor Back opens the link again.
task open_link {
  restart on router.fragment()

  // Whatever a link holds, it changes none of the player's tapes and takes away no friend's.
  claim never uses session.change
  claim never uses Inbox.remove
  claim never uses OlderFriends.remove

  fragment = router.fragment()
  if not link.has_tape(fragment) { return }
  if session.linked_deal is some(deal) and link.read(deal, fragment) is some((sent, label)) {
    friends.receive(sent, label)
    @warning = none
  } else {
    instead = if session.linked_deal is none { " Here is today's deal." } else { "" }
    @warning = (session.number, "The tape in that link is damaged, so it wasn't kept.{instead}")
  }

  @links_opened += 1
  router.replace("?deal={session.number}")
}

task forget_warning {
  run while @warning is some((deal, _)) and deal != session.number

  @warning = none
}
