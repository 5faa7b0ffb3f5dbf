import ../helpers/recipes { other_winner, take_of, winning }

const sound_tape = `{"number":1,"moves":[{"add":[2,"left"]}]}`

test "a tape that can't be read, or repeats a deal, is set aside, and the others are read" {
  damaged = each(
    `{"number":2,"moves":[{"add":[99,"left"]}]}`,
    `{"number":2,"moves":["shuffle"]}`,
    `{"number":2,"label":{"cover":"plaid"}}`,
    `{"number":0}`,
    `{"number":1}`,
    `{"moves":[]}`,
    `null`,
  )
  list = read_tapes(`{"tapes":[` + sound_tape + "," + damaged + `,{"number":3}]}`)
    else panic("nothing was read")
  expect list.tapes == [Mixtape(1, [:add(2, :left)], Label {}, 0), Mixtape(3, [], Label {}, 0)]
  expect list.set_aside == [damaged]
}

test "whatever is saved reads back the same" (list: OlderTapes) {
  expect read_tapes(json.encode(list)) == list
}

test "text that isn't a list of tapes at all is refused" {
  expect read_tapes(each("", "[]", `{"tapes":7}`, `{"tapes":[` + sound_tape)) is none
}

test "a list that the first release saved is read as it was meant" {
  moves = `[{"add":[3,"left"]},{"add":[0,"right"]},"rewind",{"add":[5,"left"]}]`
  label = `{"title":"Hi","recipient":"Robin","cover":"bubbles"}`
  list = read_tapes(
    `{"tapes":[{"number":4711,"moves":` + moves + `,"label":` + label + `,"retakes":2}]}`
  ) else panic("nothing was read")
  [tape] = list.tapes else panic("there should be one tape")
  expect tape.game().line == [5, 3] and tape.game().pencils == 2 and tape.retakes == 2
  expect tape.number == 4711
    and tape.label == Label { title: "Hi", recipient: "Robin", cover: :bubbles }
}

fn entry(sent: Take) -> Text { json.encode((sent, Label {})) }

test "a friend's tape that can't be read, or is there twice, is set aside, and the others are read" {
  (first, last) = (take_of("Ana", winning), take_of("Cy", other_winner))
  damaged = each(
    entry(take_of("Di", winning)).replace(`,"flip"`, ""),
    entry(take_of("Di", winning)).replace("skyline", "plaid"),
    entry(take_of("Di", winning, number: 7)).replace(`"number":7`, `"number":0`),
    entry(first),
    Text("null"),
  )
  list = read_friends(`{"tapes":[` + [entry(first), damaged, entry(last)].join(",") + "]}")
    else panic("nothing was read")
  expect list.tapes.keys() == [first, last] and list.set_aside == [damaged]
  expect read_friends(json.encode(list)) == list
}

test "text that isn't a list of friends' tapes at all is refused" {
  expect read_friends(each("", "[]", `{"tapes":7}`, `{"tapes":[`)) is none
}
