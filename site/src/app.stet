import icons { Icon }
import site
import widgets/dialog
import widgets/toasts
import widgets/tooltips
import ./board { Board }
import ./daily { deal_name }
import ./desk { Desk }
import ./dj
import ./friends
import ./game { Game }
import ./help { Help }
import ./inbox { Inbox }
import ./keys
import ./legend { Legend }
import ./library { Library }
import ./link_opener
import ./playback { Playback }
import ./player_name
import ./result { Result }
import ./saving/older { OlderFriends }
import ./session
import ./shelf { Shelf }
import ./sound
import ./takes { Take }
import ./unsaved_notice { UnsavedNotice }

const config = site.Config { base: "./" }

// These are the steps that erase anything, and no handler or link takes one without asking.
claim before Library.record_over() { dialog.confirm returned true }
claim before Inbox.remove() { dialog.confirm returned true }
claim before OlderFriends.remove() { dialog.confirm returned true }

// No handler writes over the saved tapes by another way.
claim never uses Storage.set except [
  session.play,
  session.relabel,
  session.record_over,
  sound.toggle,
  player_name.rename,
  friends.receive,
  friends.remove,
]

// A game gives out its backs only as side B. The page reads that just for a tape that the player
// has flipped, for the DJ's and for friends', so a view learns nothing by filling and flipping a
// copy.
claim never uses Game.side_b except [
  session.outcome_of,
  dj.play,
  friends.sealed_here,
  friends.unsealed_here,
  friends.search_index,
]

var is_shelf_open = false
var is_help_open = false

view Page() {
  <div class="page dark" on.keydown={keys.hear(event)}>
    <Header/>
    <main>
      if session.has_bad_link {
        <p class="alert warning" role="alert">
          "That link doesn't name a deal, so here is today's."
        </p>
      }
      if link_opener.warning is some((_, words)) {
        <p class="alert warning" role="alert">{words}</p>
      }
      <Table key={(session.number, session.mixtape.retakes, link_opener.links_opened)}/>
    </main>
    if @is_shelf_open { <Shelf on.close={@is_shelf_open = false}/> }
    if @is_help_open { <Help on.close={@is_help_open = false}/> }
    <dialog.ConfirmDialog/>
    <toasts.ToastList/>
    <tooltips.Tooltips/>
  </div>
}

view Table() {
  var is_listening = false
  var chosen: Take? = none

  // The friend's tape that's shown in place of the player's own.
  live theirs = friends.unsealed.first_where(tape => tape.id == @chosen)

  // It can be removed, here or in another tab.
  task go_back_to_own {
    run while @chosen is not none and @theirs is none

    (@chosen, @is_listening) = (none, false)
  }

  if session.outcome is some(own) {
    if @is_listening {
      <Playback
        outcome={@theirs?.outcome else own}
        label={(@theirs?.mixtape else session.mixtape).title()}
        whose={takes.whose_tape(@theirs?.id.name)}
        on.end={@is_listening = false}
      />
    } else {
      <Result
        own={own}
        theirs={@theirs}
        on.listen={@is_listening = true}
        on.choose={@chosen = value}
      />
    }
  } else {
    <Board/>
    <UnsavedNotice/>
    <Desk on.play={@is_listening = session.flip()}/>
    <Legend/>
  }
}

view Header() {
  <header>
    <hgroup>
      <h1>"Both Sides " <i>"of the"</i> " Tape"</h1>
      <p id="deal-name">{deal_name(session.number)}</p>
    </hgroup>
    <Tool
      label="How to play"
      data-tip="The rules, and the keys"
      icon={icons.circle_help}
      on.click={@is_help_open = true}
    />
    <Tool
      label="Today"
      data-tip="The deal that everyone has today"
      icon={icons.calendar}
      on.click={session.open(session.todays_deal())}
    />
    <Tool
      label="New deal"
      data-tip="Shuffle again. This tape will wait on the shelf"
      icon={icons.shuffle}
      on.click={session.open_random()}
    />
    <Tool
      label="Shelf"
      data-tip="The tapes that you've made"
      icon={icons.library}
      on.click={@is_shelf_open = true}
    />
    <Tool
      label="Sound"
      data-tip="Turn the music on or off"
      icon={if sound.is_on { icons.volume_2 } else { icons.volume_x }}
      aria-pressed={sound.is_on}
      on.click={sound.toggle()}
    />
  </header>
}

// A button in the header. A narrow screen shows just its icon.
view Tool(label: Str, icon: icons.Drawing, ...button) {
  <button class="ghost" aria-label={label} ...><Icon name={icon}/><span>{label}</span></button>
}
