// The order of the player's deals, from the bottom of the shelf up, and the proofs that it's kept.
part of own_ledger

// The older list's deals come first, then those that have been filed, and then the unsaved ones.
fn OwnLedger.order(self) -> List<DealNumber> {
  claim every number: DealNumber { result.has(number) == (@tape(number) is not none) }
  claim result.all_distinct(number => number)

  saved_order(@older, @filed) + @begun_here()
}

fn saved_order(older: Map<DealNumber, Mixtape>, filed: FiledByDeal) -> List<DealNumber> {
  older.keys() + in_order(filed).filter(number => not older.has(number))
}

// The deals that this tab has begun, and that nothing is saved of.
fn OwnLedger.begun_here(self) -> List<DealNumber> {
  @unsaved.keys().filter(number => not @older.has(number) and not @filed.has(number))
}

// Deals that were given one place at one instant go by their numbers, so that every tab agrees.
fn in_order(filed: FiledByDeal) -> List<DealNumber> {
  claim every number: DealNumber { result.has(number) == filed.has(number) }
  claim result.strictly_sorted((a, b) => goes_before(filed, a, b))

  filed.map((number, one) => (one.place, number)).sorted().map(turn => turn.1)
}

spec fn goes_before(filed: FiledByDeal, a: DealNumber, b: DealNumber) -> Bool {
  (filed.get(a)?.place else 0, a) < (filed.get(b)?.place else 0, b)
}

fn OwnLedger.next_place(self) -> Int {
  last = @filed.map((_, one) => one.place).max() else 0

  // Only a damaged place has none after it, and a tie loses nothing.
  last.checked_add(1) else last
}

spec fn OwnLedger.has_next_place(self) -> Bool {
  every _, one in @filed { one.place < Int.max_value() }
}

proof fn has_one_order(filed: FiledByDeal, order: [DealNumber]) {
  require every number: DealNumber { order.has(number) == filed.has(number) }
  require order.strictly_sorted((a, b) => goes_before(filed, a, b))
  claim in_order(filed) == order

  same_members_sorted(in_order(filed), order, (a, b) => goes_before(filed, a, b))
}

proof fn filed_last_or_in_place(was: FiledByDeal, now: FiledByDeal, number: DealNumber) {
  require every other: DealNumber { other == number or now.get(other) == was.get(other) }
  require now.get(number) is some(one)
    and if was.has(number) {
      one.place == was[number].place
    } else {
      every _, other in was { other.place < one.place }
    }

  claim in_order(now) == in_order(was) + if was.has(number) { [] } else { [number] }

  has_one_order(now, in_order(was) + if was.has(number) { [] } else { [number] })
}

// When one tape is no longer unsaved, the deals that are only here stay in their order.
proof fn others_wait_in_turn(was: OwnLedger, now: OwnLedger, number: DealNumber) {
  require identical(now.older, was.older)
  require every other: DealNumber {
    other == number or now.filed.has(other) == was.filed.has(other)
  }

  require now.unsaved.keys() == was.unsaved.keys().filter(other => other != number)
  claim if was.saved(number) is not none { now.begun_here() == was.begun_here() }
  claim if was.saved(number) is none and was.unsaved.keys().first() == number {
    was.begun_here() == [number] + now.begun_here()
  }

  filter_same(
    now.unsaved.keys(),
    other => not now.older.has(other) and not now.filed.has(other),
    other => not was.older.has(other) and not was.filed.has(other),
  )
  filters_commute(
    was.unsaved.keys(),
    other => other != number,
    other => not was.older.has(other) and not was.filed.has(other),
  )
  prove now.begun_here() == was.begun_here().filter(other => other != number)
  if was.saved(number) is not none {
    filter_all(was.begun_here(), other => other != number)
  } else if was.unsaved.keys().first() == number {
    spec rest = was.unsaved.keys()[1..]
    filter_all(rest, other => other != number)
    prove was.unsaved.keys() == [number] + rest and now.unsaved.keys() == rest
  }
}

proof fn filters_commute(all: [DealNumber], f: fn(DealNumber) -> Bool, g: fn(DealNumber) -> Bool) {
  claim all.filter(f).filter(g) == all.filter(g).filter(f)
}

proof fn shows_the_same(was: OwnLedger, now: OwnLedger) {
  require identical(now.older, was.older) and now.filed == was.filed
  require now.unsaved == was.unsaved and now.unsaved.keys() == was.unsaved.keys()
  claim now.order() == was.order()
  claim every number: DealNumber { now.tape(number) == was.tape(number) }

  has_one_order(now.filed, in_order(was.filed))
  filter_same(
    now.unsaved.keys(),
    other => not now.older.has(other) and not now.filed.has(other),
    other => not was.older.has(other) and not was.filed.has(other),
  )
}
