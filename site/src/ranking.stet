// Who stands where, once the player has played.
import fields
import ./inbox { Sealed }

// A friend is given by when their tape arrived, from 0.
pub type Entrant = you | friend(Int) | dj

pub data Standing { who: Entrant, name: Text, points: Int, take_name: Text?, place: Int? = none }

pub Standing is fields.Fields

// Everyone, in the order that they're listed if their totals are equal.
fn entrants(points: Int, take_name: Text?, friends: [Sealed], dj_points: Int) -> List<Standing> {
  [Standing { who: :you, name: "You", points, take_name }]
    + List.filled_by(friends.size, at => {
      Standing {
        who: :friend(at),
        name: friends[at].name,
        points: friends[at].points,
        take_name: friends[at].take_name,
      }
    })
    + [Standing { who: :dj, name: "The DJ", points: dj_points, take_name: none }]
}

// A retake is played with the hidden tempos known, so it has no place and costs nobody theirs.
fn place_among(all: [Standing], entrant: Standing) -> Int? {
  if entrant.take_name is not none { return none }
  1 + all.count(other => other.take_name is none and other.points > entrant.points)
}

spec fn goes_before(row: Standing, next: Standing) -> Bool {
  if (row.take_name is none) != (next.take_name is none) { return row.take_name is none }
  if row.points != next.points { return row.points > next.points }
  match (row.who, next.who) {
    (:friend(first), :friend(second)) => first < second
    (:you, :friend(_)) | (:you, :dj) | (:friend(_), :dj) => true
    else => false
  }
}

pub fn standings(
  points: Int,
  take_name: Text?,
  friends: [Sealed],
  dj_points: Int,
) -> List<Standing> {
  // Everyone is listed once, with their own name, total and take.
  claim is_permutation(
    result.map(row => Standing { ..row, place: none }),
    entrants(points, take_name, friends, dj_points),
  )

  claim every later in 0..result.size {
    every earlier in 0..later { goes_before(result[earlier], result[later]) }
  }

  // A first take's place is one more than the first takes that beat it. A retake has none.
  claim every row in result {
    row.place
      == if row.take_name is none {
        some(1 + result.count(other => other.take_name is none and other.points > row.points))
      } else {
        none
      }
  }

  all = entrants(points, take_name, friends, dj_points)
  all
    .map(entrant => Standing { ..entrant, place: place_among(all, entrant) })
    .sorted_by(entrant => (entrant.take_name is not none, -entrant.points))
}
