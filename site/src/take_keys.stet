// The text that names a take, and the proof that no two takes have the same.
part of takes

// It names a take in the browser's storage, so it can't change.
pub fn Take.key(self) -> Text {
  claim result.bytes == @key_bytes()

  var moves = ""
  for move in @moves { moves.add(code(move)) }
  "{@number}/{@retakes}/{moves}/{@name}"
}

fn code(move: Move) -> Text {
  match move {
    :add(card, :left) => "{card}L"
    :add(card, :right) => "{card}R"
    :rewind => "W"
    :flip => "F"
  }
}

pub spec fn Take.key_bytes(self) -> [u8] {
  slashed(
    signed_decimal(@number),
    slashed(signed_decimal(@retakes), slashed(spelled(@moves), @name.bytes)),
  )
}

spec fn slashed(first: [u8], rest: [u8]) -> [u8] { first + ['/'] + rest }

spec fn spelled(moves: [Move]) -> [u8] {
  claim not result.has('/')

  moves.flat_map(move => code(move).bytes)
}

// So no friend's tape is ever saved over another.
pub proof fn no_two_share_a_key(a: Take, b: Take) {
  require a.key_bytes() == b.key_bytes()
  claim a == b

  spec (rest_a, rest_b) =
    (slashed(spelled(a.moves), a.name.bytes), slashed(spelled(b.moves), b.name.bytes))
  spec (take_a, take_b) = (signed_decimal(a.retakes), signed_decimal(b.retakes))
  parts_agree(take_a, take_b, rest_a, rest_b)
  moves_agree(a.moves, b.moves)
}

proof fn parts_agree(a: [u8], b: [u8], after_a: [u8], after_b: [u8]) {
  require not a.has('/') and not b.has('/') and slashed(a, after_a) == slashed(b, after_b)
  claim a == b and after_a == after_b
}

proof fn moves_agree(a: [Move], b: [Move]) {
  require spelled(a) == spelled(b)
  claim a == b

  if a.size > 0 and b.size > 0 {
    codes_agree(a[0], b[0], spelled(a[1..]), spelled(b[1..]))
    moves_agree(a[1..], b[1..])
  }
}

proof fn codes_agree(a: Move, b: Move, after_a: [u8], after_b: [u8]) {
  require code(a).bytes + after_a == code(b).bytes + after_b
  claim a == b
}
