// Both sides of a finished tape with their runs, and the DJ's tape to compare.
import widgets/tabs
import ./score { Outcome, Side }
import ./strip { PlayedStrip }
import ./well { Caption, Well }

type Maker = player | dj

pub view Tally(outcome: Outcome, whose: Str, dj_outcome: Outcome) {
  var maker = Maker.player

  live shown = if @maker == :dj { dj_outcome } else { outcome }

  <div class="tally">
    <tabs.Tabs
      id="makers"
      aria-label="Whose tape"
      items={Maker.all}
      selected={@maker}
      on.select={@maker = value}
    >
      view label(tab) {
        <span>
          if tab == :dj { "The DJ's tape" } else { {whose} }
        </span>
      }
    </tabs.Tabs>
    <tabs.Panel id="makers">
      <Well>
        for side in Side.all {
          <Caption side={side} points={@shown.side(side).points()}>{side.description}</Caption>
          <div class="ribbon"><PlayedStrip outcome={@shown} side={side}/></div>
        }
      </Well>
    </tabs.Panel>
  </div>
}
