// The four kinds of run, with an example of each and what it scores.
import ./cards { color }
import ./runs { Kind, Run }
import ./songs { Mood, Tempo }

table rule(kind: Kind) -> Str {
  :mood   => "One mood, at most 20 BPM a step"
  :groove => "One tempo, in any moods"
  :fade   => "Down by 20 BPM each song"
  :build  => "Up by 20 BPM each song"
}

fn example(kind: Kind) -> List<(Mood, Tempo)> {
  match kind {
    :mood => [(:dreamy, 3), (:dreamy, 4), (:dreamy, 3), (:dreamy, 2)]
    :groove => [(:sunny, 3), (:blue, 3), (:dreamy, 3), (:sunny, 3)]
    :fade => [(:fierce, 5), (:sunny, 4), (:dreamy, 3), (:blue, 2)]
    :build => [(:blue, 2), (:dreamy, 3), (:sunny, 4), (:fierce, 5)]
  }
}

fn points_for(kind: Kind, songs: Int) -> Int { Run { kind, start: 0, end: songs }.points() }

pub view Legend() {
  <section class="legend" aria-label="Smooth runs">
    <ul>
      for kind in Kind.all {
        <li>
          <svg viewBox="0 0 46 44" aria-hidden="true">
            for i, (mood, tempo) in example(kind) key i {
              for notch in 1..=tempo {
                <rect
                  x={12 * i}
                  y={45 - 9 * notch}
                  width="10"
                  height="7"
                  rx="1"
                  fill={color(mood)}
                />
              }
            }
          </svg>
          <div>
            <b>{kind.label}</b>
            <span class="rule">{rule(kind)}</span>
            <span class="ladder">
              "{[2, 3, 4, 5].map(songs => "{points_for(kind, songs)}").join(" · ")} …"
            </span>
          </div>
        </li>
      }
    </ul>
    <p>
      "Points are for runs of 2 · 3 · 4 · 5 songs. A song counts in one run only, and the best split is found for you."
    </p>
  </section>
}
