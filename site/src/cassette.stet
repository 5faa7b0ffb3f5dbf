// The drawings of a cassette and of a pencil.
import ./cards { color }
import ./label { fitted_size }
import ./runs { side_length }
import ./score { Side }
import ./songs { Mood }

const hub_radius = 19.0
const full_radius = 47.0

// A reel's tape covers an area in proportion to its length.
fn reel_radius(songs: Int) -> F64 {
  share = F64(songs) / F64(side_length)
  (hub_radius * hub_radius * (1.0 - share) + full_radius * full_radius * share).sqrt()
}

// `wound` is how many songs have passed from the left reel to the right one.
pub view Cassette(label: Str, side: Side, wound: Int, has_pencil: Bool = false) {
  <svg
    class="cassette"
    viewBox="0 0 320 204"
    role="img"
    aria-label="Side {side.letter} of the cassette, at song {wound} of {side_length}"
  >
    <rect class="shell-body" x="1" y="1" width="318" height="202" rx="12"/>
    <path class="paper" d="M 26 14 H 294 L 304 24 V 146 H 16 V 24 Z"/>
    for i, mood in Mood.all key i {
      <rect x="16" y={72 + 13 * i} width="288" height="13" fill={color(mood)}/>
    }
    <rect class="ink" x="26" y="25" width="28" height="28" rx="4"/>
    <text class="side-letter" x="40" y="47">{side.letter}</text>
    <path class="rule" d="M 64 53 H 294"/>
    <text class="name" x="66" y="47" font-size={fitted_size(label, 226.0, 17.0)}>{label}</text>
    <text class="fine-print" x="160" y="139">"C-{side_length} · BOTH SIDES · NORMAL BIAS"</text>
    <Window wound={wound}/>
    <Underside/>
    if has_pencil {
      <g transform="translate(96 98)">
        <g class="winding"><g transform="rotate(-52) scale(1.1)"><PencilShape/></g></g>
      </g>
    }
  </svg>
}

view Window(wound: Int) {
  <rect class="recess" x="70" y="74" width="180" height="48" rx="24"/>
  <clipPath id="cassette-window"><rect x="122" y="81" width="76" height="34" rx="3"/></clipPath>
  <g clip-path="url(#cassette-window)">
    <rect class="glass" x="122" y="81" width="76" height="34"/>
    <circle class="wound" cx="96" cy="98" r={reel_radius(side_length - wound) + 12.0}/>
    <circle class="wound" cx="224" cy="98" r={reel_radius(wound) + 12.0}/>
  </g>
  for x in [96, 224] {
    <g transform="translate({x} 98)">
      <g class="hub" style.rotate="{-150 * wound}deg">
        <circle class="rim" r="17"/>
        <circle class="teeth" r="12" pathLength="18"/>
      </g>
    </g>
  }
}

view Underside() {
  <path class="foot" d="M 62 203 L 74 160 H 246 L 258 203"/>
  for x in [94, 226] { <circle class="hole" cx={x} cy="189" r="7"/> }
  for x in [122, 188] {
    <rect class="hole" x={x} y="178" width="10" height="10" rx="2"/>
  }
  for (x, y) in [(11, 11), (309, 11), (11, 193), (309, 193), (160, 172)] key (x, y) {
    <circle class="screw" cx={x} cy={y} r="3.5"/>
  }
}

pub view Pencil() {
  <svg class="pencil" viewBox="0 -8 122 16" aria-hidden="true"><PencilShape/></svg>
}

// Its point is at the origin, and it lies to the right.
view PencilShape() {
  <path d="M 0 0 L 22 -7 V 7 Z" fill="#ecc9a0"/>
  <path d="M 0 0 L 8 -2.6 V 2.6 Z" fill="#6b6268"/>
  <rect x="22" y="-7" width="78" height="14" fill="#f7b733"/>
  <rect x="22" y="2.5" width="78" height="4.5" fill="#d9921b"/>
  <rect x="104" y="-7" width="17" height="14" rx="4" fill="#f08f9a"/>
  <rect x="99" y="-7" width="11" height="14" fill="#c9c4c0"/>
}
