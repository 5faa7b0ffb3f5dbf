// How to play.
import icons { Icon }
import widgets/dialog
import widgets/shortcuts
import ./cards { Card, MoodIcon, color }
import ./dj { platinum_lead, silver_gap }
import ./keys
import ./runs { side_length }
import ./songs { Mood, Song }

pub view Help(on.close) {
  <dialog.Dialog class="help" aria-label="How to play" on.close={on.close()}>
    <div class="dialog-title">
      <h2>"How to play"</h2>
      <button class="ghost icon" aria-label="Close" on.click={on.close()}>
        <Icon name={icons.x}/>
      </button>
    </div>
    <div class="anatomy">
      <Card song={Song { title: "Lemon Soda", mood: :sunny, tempo: 4 }} other_mood={:blue}/>
      <div>
        <p>
          <b>"Every card has two songs. "</b>
          "You see all of the front. This one is Sunny, at 120 beats a minute."
        </p>
        <p>
          "The tab gives only the back's mood. A Blue song is 60, 80 or 100 BPM, and the deal has already settled which."
        </p>
        <ul class="moods">
          for mood in Mood.all {
            <li style.color={color(mood)}>
              <MoodIcon mood={mood}/>"{mood.label} {mood.tempo_range()}"
            </li>
          }
        </ul>
      </div>
    </div>
    <ol>
      <li><b>"Lay {side_length} cards in a line, "</b>"adding each to either end."</li>
      <li>
        <b>"Side A plays the fronts, "</b>
        "left to right. Neighbors that flow make a run, and a long run is worth far more than two short ones."
      </li>
      <li>
        <b>"Side B plays the backs, "</b>
        "right to left, for double. A dashed bracket marks backs of one mood, with what they'll score if their tempos flow."
      </li>
      <li>
        <b>"You have three pencils. "</b>
        "Each pulls the newest card, which is marked, back to your hand, and you keep what you've drawn since."
      </li>
      <li>
        <b>"Beat the DJ, "</b>
        "who has the same deal and sees no more than you do. Within {silver_gap} is Silver, ahead is Gold, and {platinum_lead} ahead is Platinum."
      </li>
    </ol>
    <h3>"Friends"</h3>
    <ul class="friends">
      <li>
        <b>"Send your tape. "</b>
        "Once it has played, give your name and press Challenge a friend. The link carries your tape and its label."
      </li>
      <li>
        <b>"A friend's tape is sealed "</b>
        "until you've played yours, so you see only its name, total and take. Recording over seals it again."
      </li>
      <li>
        <b>"Then compare. "</b>
        "Choose a friend in the standings to see their sleeve, listen to it or remove it. A retake has no place, and awards are against the DJ alone."
      </li>
    </ul>
    <h3>"Your shelf"</h3>
    <p class="finding">
      <b>"Find a tape "</b>
      "by typing part of a deal's name, a title, who it's made for, a friend's name or a song. Until you've played a deal, its side B isn't searched, and a friend's tape is found only by their name."
    </p>
    <div class="wide-only">
      <h3>"Keys"</h3>
      <p>"A number picks that card in your hand."</p>
      <shortcuts.Sheet commands={keys.moves}/>
    </div>
  </dialog.Dialog>
}
