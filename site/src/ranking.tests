data Drawn { points: u8, is_retake: Bool }

fn Drawn.total(self) -> Int { Int(@points % 4) }

fn Drawn.take_name(self) -> Text? {
  if @is_retake { "take 2" } else { none }
}

// The model walks down the totals as a judge would, and never sorts. There are few, so they tie.
test "the standings are those that a slow model gives" (own: Drawn, others: List<Drawn>, dj: u8) {
  seats = [(Entrant.you, own)]
    + List.filled_by(others.size, at => (Entrant.friend(at), others[at]))
    + [(Entrant.dj, Drawn { points: dj, is_retake: false })]
  var expected = List<(Entrant, Int, Int?)>()
  for is_retake in [false, true] {
    for total in reverse 0..4 {
      place = if is_retake { none } else { some(expected.size + 1) }
      for (who, drawn) in seats {
        if drawn.is_retake == is_retake and drawn.total() == total {
          expected.push((who, total, place))
        }
      }
    }
  }

  friends = others.map(it => Sealed { name: "Ana", points: it.total(), take_name: it.take_name() })
  listed = standings(own.total(), own.take_name(), friends, Int(dj % 4))
  expect listed.map(row => (row.who, row.points, row.place)) == expected
}
