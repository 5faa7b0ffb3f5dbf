// A sleeve's picture, which is drawn from its songs: a mood gives a color, and a tempo a size.
import ./cards { color }
import ./label { Cover }
import ./score { Outcome }

// Each picture is centered on the origin, in a square of 264.
pub view CoverArt(cover: Cover, outcome: Outcome) {
  <g class="art">
    match cover {
      :skyline => <Skyline outcome={outcome}/>
      :sunburst => <Sunburst outcome={outcome}/>
      :bubbles => <Bubbles outcome={outcome}/>
    }
  </g>
}

// Side A is a city, and each card's back is its reflection.
view Skyline(outcome: Outcome) {
  <circle cx="-40" cy="-92" r="38" fill="#f7eedb" opacity="0.9"/>
  for at, front in outcome.a.songs key at {
    back = outcome.behind(:a, at)
    x = 22 * at - 131
    <rect
      class="front"
      x={x}
      y={-20 * front.tempo}
      width="20"
      height={20 * front.tempo}
      fill={color(front.mood)}
    />
    for floor in 1..=front.tempo {
      <path
        d="M {x + 4} {10 - 20 * floor} h 4 m 4 0 h 4"
        stroke="#211a20"
        stroke-width="7"
        opacity="0.55"
      />
    }
    for ripple in 0..3 * back.tempo {
      <rect
        x={x + ripple % 2 * 3}
        y={6 + 7 * ripple}
        width="17"
        height="3.5"
        rx="1.75"
        fill={color(back.mood)}
        opacity={0.9 - 0.035 * F64(ripple)}
      />
    }
  }
}

// The songs go clockwise from the top, in the order that they play.
view Sunburst(outcome: Outcome) {
  for at, song in outcome.a.songs + outcome.b.songs key at {
    reach = 42 + 15 * song.tempo
    half_width = 0.115 * F64(reach)
    <path
      d="M -3.5 -31 L {-half_width} {-reach} H {half_width} L 3.5 -31 Z"
      transform="rotate({7.5 + 15.0 * F64(at)})"
      fill={color(song.mood)}
    />
  }
  <circle r="22" fill="none" stroke="#f7eedb" stroke-width="6"/>
  <circle r="15" fill="none" stroke="#f7eedb" stroke-width="9" stroke-dasharray="5 10.7"/>
}

// Each card is a disc for its front, and a ring for its back.
view Bubbles(outcome: Outcome) {
  for at, front in outcome.a.songs key at {
    back = outcome.behind(:a, at)
    <g transform="translate({at % 4 * 66 - 99} {at / 4 * 82 - 82})">
      <circle cy="-7" r={8 + 4 * front.tempo} fill={color(front.mood)}/>
      <circle
        cy="11"
        r={6 + 4 * back.tempo}
        fill="#211a20"
        fill-opacity="0.35"
        stroke={color(back.mood)}
        stroke-width="4"
      />
    </g>
  }
}
