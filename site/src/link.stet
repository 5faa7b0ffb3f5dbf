// How a tape travels in a link, as in `?deal=1#tape=…`. People keep their links, so whatever has
// been written here has to go on being read.
import bytes { Bytes }
import codec
import crc
import ./deck { DealNumber }
import ./game { Move }
import ./label { Cover, Label, clipped }
import ./library { Mixtape }
import ./score { outcome }
import ./takes { Take, signature, signed }

const marker = "tape="
const checksum_size = 8

// The same moves are legal in every deal, so a tape names its own.
data Packed is Bytes {
  number: DealNumber,
  name: Text,
  retakes: Int,
  moves: List<u8>,
  title: Text,
  recipient: Text,
  cover: Cover,
}

fn pack(move: Move) -> u8 {
  claim unpack(result) == move

  match move {
    :add(card, :left) => u8(card)
    :add(card, :right) => u8(16 + card)
    :rewind => 32
    :flip => 33
  }
}

fn unpack(code: u8) -> Move? {
  match code {
    0..=15 => :add(Int(code), :left)
    16..=31 => :add(Int(code) - 16, :right)
    32 => :rewind
    33 => :flip
    else => none
  }
}

// A changed letter could otherwise make another legal tape. This comes last and is in hex, since
// chat apps leave a final "-" or "_" out of a link.
fn checksum(packed: [u8]) -> Text { codec.hex(crc.crc32(0, packed).be_bytes()) }

fn wrap(packed: [u8]) -> Text {
  claim unwrap(result) == packed

  "{marker}{codec.base64_url(packed)}{checksum(packed)}"
}

fn unwrap(fragment: Str) -> List<u8>? {
  code = try fragment.bytes.strip_prefix(marker)
  if code.size < checksum_size { return none }
  end = code.size - checksum_size
  packed = try codec.from_base64_exact(code[..end], codec.base64_url_safe)
  if code[end..] == checksum(packed).bytes { packed } else { none }
}

// What follows the `#` in a link to this tape.
pub fn fragment(mixtape: Mixtape, name: Str) -> Text {
  wrap(bytes.encode(Packed {
    number: mixtape.number,
    name: clipped(name),
    retakes: mixtape.retakes,
    moves: mixtape.legal_moves().map(pack),
    title: clipped(mixtape.label.title),
    recipient: clipped(mixtape.label.recipient),
    cover: mixtape.label.cover,
  }))
}

// Whether a link had a tape, even one that's been cut off before it begins.
pub fn has_tape(fragment: Str) -> Bool {
  not fragment.is_empty() and (fragment.starts_with(marker) or marker.starts_with(fragment))
}

// Gives none if the tape is damaged, or is another deal's.
pub fn read(number: DealNumber, fragment: Str) -> (Take, Label)? {
  claim if result is some((sent, _)) { sent.number == number }

  packed = try bytes.try_decode<Packed>(try unwrap(fragment))
  moves = packed.moves.filter_map(unpack)
  if packed.number != number or moves.size != packed.moves.size { return none }
  (
    try Take.of(number, signature(packed.name), packed.retakes, moves),
    Label {
      title: clipped(packed.title),
      recipient: clipped(packed.recipient),
      cover: packed.cover,
    },
  )
}

// A friend gets just the cards, runs and points that the tape's maker saw, and its take and label.
pub proof fn arrives_as_made(mixtape: Mixtape, name: Str) {
  require mixtape.game().is_flipped

  spec arrived = read(mixtape.number, fragment(mixtape, name))
  claim has_tape(fragment(mixtape, name)) and arrived is not none
  claim if arrived is some((sent, label)) {
    sent.labeled(label).game() == mixtape.game()
      and outcome(sent.labeled(label).game()) == outcome(mixtape.game())
      and sent.retakes == mixtape.retakes
  }

  claim if arrived is some((_, label))
      and mixtape.label.title.size <= 96
      and mixtape.label.recipient.size <= 96 {
    label == mixtape.label
  }

  // So the maker's own link is known for theirs.
  claim arrived?.0 == signed(mixtape, name)
}
