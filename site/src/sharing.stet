// Ways to show a finished tape to a friend.
import browser
import widgets/toasts
import ./daily { deal_name }
import ./library { Mixtape }
import ./link
import ./player_name

// The browser mends a file's name if the title has characters that the device doesn't allow.
pub fn download_sleeve(title: Str) {
  sleeve = document.element("svg#sleeve")
  svg = XMLSerializer().serialize_to_string(sleeve)
  Files.download(Files.from_bytes("{title}.svg", "image/svg+xml", svg))
}

// The link holds moves and no songs, so a glance at it gives away none of the backs.
pub action copy_challenge(mixtape: Mixtape, points: Int) {
  skip if running

  tape = link.fragment(mixtape, player_name.shown)
  address = "{window.origin}{window.location.pathname}?deal={mixtape.number}#{tape}"
  played = mixtape.with_take(deal_name(mixtape.number), ", ")
  challenge = "I scored {points} at Both Sides of the Tape ({played}). Your turn: {address}"
  if await Clipboard.write(challenge) {
    toasts.show("Copied a link to your tape.", kind: :success)
  } else {
    toasts.show(
      "This browser wouldn't copy it. The link is {address}",
      kind: :warning,
      duration: 0s,
    )
  }
}
