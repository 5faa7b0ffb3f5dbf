// The dark panel that a tape lies in, and the captions for its sides.
import ./score { Side }

pub view Well(children: view(), ...section) {<section class="well" ...>children()</section>}

pub view Caption(side: Side, points: Int? = none, children: view(), ...p) {
  <p class="caption" ...>
    <b class="letter">{side.letter}</b>
    <span>children()</span>
    if points is some(earned) {
      <span class="points points-{side.name}">{earned.with_noun("point", "points")}</span>
    }
  </p>
}
