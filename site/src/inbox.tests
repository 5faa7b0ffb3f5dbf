import ./helpers/recipes { rewound, take_of, winning }

test "a tape is a new one if its deal, name, take or moves differ, and not if its label does" {
  var inbox = Inbox()
  all = [
    take_of("Ana", winning), take_of("Ana", winning, number: 2), take_of("ana", winning),
    take_of("Ana", winning, retakes: 1), take_of("Ana", rewound),
  ]
  for sent in all { inbox.receive(sent, Label {}, none) }
  inbox.receive(all[0], Label { title: "Late Bus" }, none)
  expect inbox.tapes.keys() == all
  expect inbox.tapes.values().map(label => label.title) == ["Late Bus", "", "", "", ""]
  expect inbox.sealed(1) == [
    Sealed { name: "Ana", points: 106, take_name: none },
    Sealed { name: "ana", points: 106, take_name: none },
    Sealed { name: "Ana", points: 106, take_name: "take 2" },
    Sealed { name: "Ana", points: 48, take_name: none },
  ]
}

test "the player's own tape isn't added, but a kept one that matches it is still relabeled" {
  var inbox = Inbox()
  sent = take_of("Ana", winning)
  inbox.receive(sent, Label {}, sent)
  expect inbox == Inbox()

  inbox.receive(sent, Label {}, take_of("Ben", winning))
  inbox.receive(sent, Label { title: "New" }, sent)
  expect inbox.tapes.values() == [Label { title: "New" }]
}
