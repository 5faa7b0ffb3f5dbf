// The cassette's sleeve, unfolded: its track list, its spine and its cover. It's styled only by
// attributes, so that it looks the same as a file of its own.
import ./cards { color }
import ./covers { CoverArt }
import ./daily { deal_name }
import ./dj { Award }
import ./game { pencil_count }
import ./label { fitted_size, tidy }
import ./library { Mixtape }
import ./score { Outcome, Scored }
import ./songs { Mood, bpm }

const paper: Literal = "#f7eedb"
const ink: Literal = "#211a20"
const ballpoint: Literal = "#24408e"
const red_pencil: Literal = "#b5391f"
const line_height = 27

pub view Sleeve(mixtape: Mixtape, outcome: Outcome, award: Award, sender: Text?) {
  <svg
    id="sleeve"
    viewBox="0 0 810 480"
    role="img"
    aria-label="The sleeve of {mixtape.title()}"
    font-family="'Courier Prime', 'Courier New', 'Liberation Mono', monospace"
    font-weight="700"
    fill={ink}
  >
    <rect width="810" height="480" fill={paper}/>
    <g transform="translate(20 24)"><Tracks scored={outcome.a}/></g>
    <g transform="translate(238 24)"><Tracks scored={outcome.b}/></g>
    <text class="footnote" x="20" y="452" font-size="12">{footnote(mixtape)}</text>
    <g transform="translate(456 0)"><Spine title={mixtape.title()}/></g>
    <g transform="translate(510 0)"><Front mixtape={mixtape} outcome={outcome} award={award}/></g>
    if sender is some(name) { <Sender line="from {name}"/> }
  </svg>
}

// This goes on the cover, between its picture and its label.
view Sender(line: Str) {
  <text
    class="sender"
    x="660"
    y="356"
    font-size={fitted_size(line, 264.0, 16.0)}
    text-anchor="middle"
    fill={paper}
  >
    {line}
  </text>
}

fn footnote(mixtape: Mixtape) -> Text {
  rewinds = pencil_count - mixtape.game().pencils
  note = "{deal_name(mixtape.number)} · {rewinds.with_noun("rewind", "rewinds")}"
  mixtape.with_take(note, " · ")
}

view Tracks(scored: Scored) {
  <g class="tracks-{scored.side.name}">
    <rect width="34" height="34" rx="4"/>
    <text x="17" y="26" font-size="26" text-anchor="middle" fill={paper}>{scored.side.letter}</text>
    <text class="subtotal" x="200" y="24" font-size="17" text-anchor="end" fill={red_pencil}>
      {scored.points().with_noun("point", "points")}
    </text>
    <path d="M 0 43 H 200" stroke={ink} stroke-width="2"/>
    <g transform="translate(0 52)">
      for at, song in scored.songs key at {
        <g transform="translate(0 {line_height * at})">
          <circle cx="6" cy="13" r="5.5" fill={color(song.mood)}/>
          <text class="track" x="17" y="18" font-size="13" fill={ballpoint}>{song.title}</text>
          <text class="tempo" x="156" y="18" font-size="11" text-anchor="end" opacity="0.7">
            "{bpm(song.tempo)}"
          </text>
          <path d="M 0 {line_height} H 156" stroke={ink} opacity="0.18"/>
        </g>
      }
      for run in scored.runs key run.start {
        (top, height) = (line_height * run.start + 6, line_height * run.size() - 11)
        <path
          class="brace"
          d="M 161 {top} h 5 v {height} h -5"
          fill="none"
          stroke={red_pencil}
          stroke-width="1.5"
        />
        <g transform="translate(170 {top + height / 2})" fill={red_pencil}>
          <text class="earned" y="0" font-size="14">"+{scored.points_for(run)}"</text>
          <text y="11" font-size="9">{run.kind.label}</text>
        </g>
      }
    </g>
  </g>
}

view Spine(title: Str) {
  <rect width="54" height="480" fill="#eadcc0"/>
  <path d="M 0 0 V 480" stroke={ink} stroke-dasharray="4 4" opacity="0.35"/>
  for i, mood in Mood.all key i {
    <rect y={416 + 11 * i} width="54" height="11" fill={color(mood)}/>
  }
  <text
    transform="translate(20 24) rotate(90)"
    font-size={fitted_size(title, 376.0, 24.0)}
    fill={ballpoint}
  >
    {title}
  </text>
}

view Front(mixtape: Mixtape, outcome: Outcome, award: Award) {
  live recipient = tidy(mixtape.label.recipient)
  live dedication = if @recipient.is_empty() {
    "a mix in two directions"
  } else {
    "for {@recipient}"
  }

  <rect width="300" height="480" fill={ink}/>
  <text x="18" y="32" font-size="11" letter-spacing="1.5" fill={paper}>
    "BOTH SIDES OF THE TAPE"
  </text>
  <g transform="translate(150 200)"><CoverArt cover={mixtape.label.cover} outcome={outcome}/></g>
  <g transform="translate(150 412) rotate(-1.5)" text-anchor="middle">
    <rect x="-134" y="-44" width="268" height="88" rx="5" fill={paper}/>
    <text
      class="sleeve-title"
      y="-2"
      font-size={fitted_size(mixtape.title(), 244.0, 30.0)}
      fill={ballpoint}
    >
      {mixtape.title()}
    </text>
    <path d="M -120 8 H 120" stroke={ink} opacity="0.25"/>
    <text
      class="dedication"
      y="29"
      font-size={fitted_size(@dedication, 244.0, 15.0)}
      font-style="italic"
    >
      {@dedication}
    </text>
  </g>
  <g class="sticker" transform="translate(258 42) rotate(10)" text-anchor="middle">
    <circle r="32" fill={award.color}/>
    <circle r="28.5" fill="none" stroke={ink} stroke-dasharray="2 2"/>
    <text y="3" font-size="22">"{outcome.points()}"</text>
    <text y="15" font-size="9.5">{award.label}</text>
  </g>
}
