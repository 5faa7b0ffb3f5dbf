# Both Sides of the Tape

This is a patience game for mixtape makers, which you play in a browser. Every card has a song on
each face. You lay twelve in a line, seeing all of each front but only the mood of its back. The
fronts play as side A, the tape flips, and the backs play in reverse as side B. You try to beat a DJ
who has the same cards, and end with a cassette sleeve to label, keep and send to friends.

## Start it

    stet run --watch    # serves it at http://127.0.0.1:8080
    stet test           # runs the tests, some of which need Chromium
    stet test --scripts # also runs test/, which needs node and drives a real Chromium
    stet prove          # proves the claims
    stet release        # writes a static site to site/dist, which works in any folder

It's written in Stet, whose pages are experimental. There's no server, so the browser keeps your
tapes.

## Play a tape

Pick a card in your hand and click an end of the tape, or drag it there. By the keyboard, a number
picks, ← and → add, and R rewinds.

Open <http://127.0.0.1:8080/?deal=1>. Your hand is Lilac Motel, Smoke Signal, Unsent Letters and
November Again, and the score to beat is the DJ's 87. Add these cards in turn:

| | Card | End | | Card | End |
|-:|-|-|-:|-|-|
| 1 | Unsent Letters | right | 7 | Soft Static | left |
| 2 | Lilac Motel | left | 8 | Teeth First | right |
| 3 | Sleep Walker | left | 9 | Rain on Tin | left |
| 4 | Smoke Signal | right | 10 | Wrong Number | left |
| 5 | November Again | right | 11 | Riot Diet | left |
| 6 | Low Tide | right | 12 | Beach Radio | left |

Press "Play the tape". Side A has three Builds and a Mood run, for 17. Side B has two Grooves and a
Build, for 35, which is doubled to 70. The result is "Silver tape: 87", a tie with the DJ, and the
sleeve is called "Beach Radio Mix" until you give it a title.

## The rules

### Cards and pencils

- A deal has 16 cards, and you draw back up to four after each move. The page opens on the day's
  deal, by the device's date, and `?deal=4711` opens any other. With no deal in the address, a reload
  after midnight opens the new day's, and the old tape waits on the shelf.
- A mood has only three tempos, so a back's mood is a hint: Blue is 60 to 100, Dreamy 80 to 120,
  Sunny 100 to 140, and Fierce 120 to 160. Until the flip, nothing on the page depends on a hidden
  tempo, except the DJ's total and your friends', which are shown from the start.
- You have three pencils. Each pulls back the newest card, and you keep what you've drawn meanwhile.
  A rewind shows nothing of a back, and there's none once you've pressed Play. Whenever one is
  allowed, the card that it would pull back is outlined and has a pencil below it.

### Scoring

Neighboring songs score when they make a smooth run, and side B pays double. Each side is divided
into its best-scoring runs, with no song in two.

| Run | Each song | 2 songs | 3 | 4 | 5 | n |
|-|-|-:|-:|-:|-:|-|
| Mood | keeps the mood, and moves by at most 20 BPM | 2 | 6 | 12 | 20 | n(n − 1) |
| Groove | keeps the tempo | 2 | 6 | 12 | 20 | n(n − 1) |
| Fade | is 20 BPM slower | 2 | 6 | 12 | 20 | n(n − 1) |
| Build | is 20 BPM faster | 3 | 9 | 18 | 30 | half as much again |

- The DJ plays the same deal, sees what you see and never rewinds. Level or up to 15 behind is
  Silver, ahead is Gold, 20 ahead is Platinum, and the rest are Demos, whatever friends score.
- Only a full tape can be played. As it plays, the side's letter, points, runs and cards are in
  sight, even on a short screen, unless you scroll. "Skip to the sleeve" has the focus, and on a
  short screen it's right below the cards.

### The shelf and retakes

- The shelf has one tape for each deal that you've begun, with the newest on top. Deals that have
  only friends' tapes go above those.
- None of your tapes can be removed, or started again before it's finished. A finished one can be
  recorded over, after a yes in a dialog. If another tab has replaced that take by then, nothing is
  erased.
- A retake keeps its points and its award, but it's played with the hidden tempos known. So from take
  2 on, the sleeve, the result's heading, the shelf and the challenge say which take it is.
- The shelf opens with the focus on Close, so that a phone's keyboard doesn't cover it. One Tab
  reaches "Find a tape", and Escape closes the shelf from there too.

### Finding a tape

- As you type in "Find a tape", the shelf lists only the deals that match, under a count such as "2 of
  3 deals", or says "No tape matches." A blank field shows them all. The field is empty each time
  that the shelf opens, and an empty shelf has none.
- A deal matches if the text lies within its name, such as "Deal no. 7" or "Daily, Jan 8, 2027",
  without its take. It also matches by one of these, on your tape or a friend's: the title that it's
  shown with, even "Blank tape", "Made for", the friend's name, or a song on either side. The DJ's
  tape isn't searched, and neither are cards that aren't on a tape.
- A search finds nothing that's still hidden. Until you play your current take, your side B isn't
  searched, and a friend's tape is found only by their name.
- Capitals make no difference, by Unicode's default rules and not Turkish ones. Accents do, so "zoe"
  doesn't find "Zoë". No character is special. Spaces round the text are ignored, and any run of
  spaces, no-break ones too, counts as one, though a space still has to match a space.
- Searching only hides rows. It changes no tape, saves nothing and makes no move, and labels and
  names stay as they were typed. The list follows other tabs' changes.

### Links

- "Challenge a friend" copies a link with your name and your tape's moves, take and label. It adds at
  most 500 characters to the address, and shows no song or tempo in readable form. It holds up to 96
  bytes of a name or of a label's line, which is room for any 24 characters.
- The tape comes after a `#`, so the site's host never sees it, and pasting the link into a tab that
  has its deal open doesn't reload that tab.
- A link opens its deal with your own tape as it stands, and keeps the friend's. No link changes your
  tapes or takes away a friend's. One that's cut short, is moved to another deal's address or isn't a
  whole legal game is said to be damaged, and nothing of it is kept.
- A tape with the same deal, name, take and moves as a kept one only brings that one's label up to
  date. If all four match your own tape, by the name that you have now, nothing is added. Names are
  compared exactly, once the spaces round them are trimmed, and a blank one arrives as "A friend".
- Points aren't sent, but are worked out from the moves. **Names and takes are on trust,** so anyone
  can sign any name, or pass off a retake as a first take. Someone who edits the browser's storage or
  reads the code can cheat too.

### Friends' tapes

- They're listed as they arrived. Links that are opened together are all kept, after the tapes that
  were there before, and in the same order in every tab.
- Until you play your current take, a friend's tape is sealed, and shows only its name, total and
  take. Recording over keeps friends' tapes, and seals them again.
- Afterward the result has standings, highest first. Equal totals share a place, and list you, then
  friends, then the DJ. Retakes follow in the same order, with no place.
- Choose a friend to see their sleeve and sides, listen, or save the sleeve. You can remove their
  tape, after a yes in a dialog, and it stays removed until you open its link again.

### Saving

- Each tape, yours or a friend's, has its own key in the browser's plain storage, and so does your
  name. Tabs that save different tapes at one instant lose nothing. If two save the very same tape,
  or a name, the later save stands.
- For just as long as a tab has a tape or a name that it couldn't save, a notice says so, on the
  board, in playback and on the result. It can't be dismissed, covers nothing, scrolls with the page,
  and is brought into sight as it first appears. It isn't about the sound's switch. The game goes on,
  but a tab that's closed or reloaded loses what it couldn't save.
- Once there's room, that tab's next move, label or retake saves all of it, or as much as fits, and
  keeps what other tabs have saved. Its next link or removal saves friends' tapes. Removing a
  friend's tape needs no room.
- If another tab saves a change to the same tape first, that stands, and the first tab takes it up as
  soon as it hears of it. If the tape is yours, it says that its unsaved changes were dropped.
- A saved move that breaks the rules is skipped. A saved tape that can't be read is set aside in the
  storage, alone, and the shelf says so. If it's yours, its deal starts afresh, or from where an
  earlier release left it.
- A browser that's killed can lose its last minute of saves, however long the shelf is. It's longer
  only after a large write, since Chromium then holds back later ones for up to a minute for every
  170 KB. That's about seven minutes for a list of 3,650 tapes, or 14 if a label has a character
  outside Latin-1. Only a whole list, as below, or another page at the same site writes that much.

### Earlier releases' saves

- Earlier releases saved one list of your tapes and one of friends'. Both are still read, and later
  changes go over them, where an earlier release doesn't see them. If a tab that's running one saves
  a tape of yours that has also been changed here, the one that's further along stands.
- A second tape for one deal is set aside, as a damaged one is. If a list can't even be split into
  tapes, none of them opens, and the next save keeps its text under `tapes.unread` or
  `friends.unread`.
- A whole list is written in three cases: when it's set aside, when you remove a friend's tape from
  it while the storage is full, and whenever a tab that's running an earlier release saves.

## Known limits

The page has been tried only in Chromium, and with a simulated finger but never on a phone. The music
is tested for its timing and for the browser taking every note, but nobody has listened to it.

- On a touch screen 320 pixels wide, your own result is 332 wide, and scrolls sideways. At that
  width, a row on the shelf shows only about eight letters of its title.
- In a light high-contrast theme, the Sound button can't be seen while the sound is on.
- Pressing Enter twice on the twelfth card plays the tape, which loses any unspent pencils.
- An arrow adds the picked card, and not the one with the focus. On a Russian keyboard R doesn't
  rewind, and on a French one the numbers need Shift.
- If you open the shelf while a tape is first playing, it gives away the score and side B's songs.
- A Play that couldn't be saved is taken back by a reload, and the tape is still a first take.
- An unsaved name, or a removal that the browser refused, can later undo another tab's newer name or
  link, without a word.
- The page can't bring back what it has set aside. For a whole list, the shelf stops saying so at
  the next save.
- In a search, a curly apostrophe doesn't match a straight one.
- A link with a `.` or `)` after it is called damaged. Your own link is kept as a friend's if you've
  changed your name or recorded over since.
- A friend can be named "You" or "The DJ", or with a zero-width space that shows nothing.

## What is proved

The proofs hold for every deck and every sequence of moves, whether the rules allow them or not. But
**the code that joins the rules to the page is only tested.** That's the code that draws, that reads
and writes the storage and the address, and that hands each rule the right deal, move or tape. Nor do
the proofs rule out a panic.

**Playing**

- The game takes just the moves that the rules allow, and each does what they say, in a saved tape
  too. No card is on the tape twice. The hand has just the four to seven cards that are drawn and
  not on it.
- There are three rewinds, and each returns the newest card. No move gives a pencil back, or takes a
  card off in any other way. There's a card to mark just when a rewind is allowed, and it's that one.
- Side B is the exact reverse of side A's cards, showing their other faces. It isn't given out until
  a full tape has been flipped, and no move is allowed after that.
- No move changes any face of any card, and no song is dealt twice. A card shows its true front and
  the true mood of its back, whose tempo is within that mood's range.
- Until the flip, the backs' tempos and titles make no difference to your hand, tape, points or
  hints, or to the DJ's next move.
- Runs score as the table says, no song is counted twice, and no other division scores more. The
  total and the award follow the rules above. Playing the DJ's whole game is only tested.
- A side's runs add up to its total. Its score during playback is that of the runs so far, never
  falls, and ends at that total. Side A scores what the board gave. An end's hints are just what the
  card would add there: to side A, and to side B if backs of one mood always made a Mood run.

**Your tapes**

- A move, a label or a retake changes only its own tape, and removes none. A move is kept just when
  it's allowed, and no deal has two tapes of yours. Editing a label changes at most one of its three
  parts. That the right part gets what you typed is only tested.
- Only recording over erases a move, and only from the finished take that you said yes to.
- A deal that you begin goes on top of your others, which keep their places. Saving moves none of
  them, unless a new deal is saved ahead of a tape that didn't fit, or a saved place is damaged.
  Putting the deals with only friends' tapes above them is only tested.
- Catching up with other tabs erases nothing that they've saved. It drops your unsaved changes to a
  tape just when another has saved a change to it, and reports which.
- An earlier release's tapes keep their places, and none is lost or set back. Each is as it was
  saved, unless one that's at least as far along has been saved for its deal since.
- A damaged tape in an earlier release's list, yours or a friend's, takes no other with it, so long
  as the text can be split into tapes. For a tape under its own key, that's only tested.

**Friends' tapes**

- A friend's tape is a whole legal game, and arrives with exactly the cards, runs, points and take
  that its maker saw, and the label if that fits. The name is only tested.
- A sealed tape gives just its name, total and take. It takes a played tape to unseal it, and the
  total is then the same. That the played tape is yours, and of that deal, is only tested.
- A link adds its tape, or brings its label up to date, or adds nothing if it's your own. It changes
  no other tape. Removing takes away just the one, and only after a yes. No two tapes share a key, and
  each deal's count, as in "3 from friends", is right.
- A new tape goes last, and a label, a removal or a save moves no tape that stays. That leaves out a
  damaged time of arrival, and a link that undoes an unsaved removal, which puts its tape back in its
  old place. Tabs that have read the same saves, and have nothing unsaved, show the same order.
- A tape from an earlier release is as it was, unless it's been relabeled or removed since.
- Catching up takes up each tape that another tab has added, relabeled or removed, and leaves the
  others as this tab has them. A tape is left to save just when it isn't as it's saved.
- The standings have the order and the places given above, and drop and repeat nobody. Giving each
  row its name, total and take is only tested.

**Searching**

- Searching never adds, repeats, reorders or alters a row, and keeps just the deals that have the
  text within a name, title, "Made for" or song. It finds nothing that's still hidden. Capitals,
  spaces, the count, the blank field, working out names and titles, and handing it the right tapes
  sealed are only tested.

**The compiler also checks** that only a move, a label, a retake, a name, a link, a removal and the
sound's switch write to storage. Opening a link never reaches the code that changes your tapes or
removes a friend's, though it can save a removal that you'd made. No view deals its own deck, or
peeks at side B by flipping a copy of the game. Holding back the DJ's tape isn't checked.

The claims about the dialogs rely on Stet's experimental model of a page. `hidden.stet` lists what's
proved to give no tempo away, and doesn't cover a method that's added to `Game` later. Nothing is left
to a `tested claim`.

**Two things are checked as it runs.** The page would panic if the DJ made an illegal move. And a
saved tape is set aside if its deal, a card or its count of takes, which stops at a billion, is out
of range.

## What is only tested

No other rule is proved. Most are tested by playing the page and reading back what it shows, as the
example above is. These tests go further:

- A number always gives the same cards, and the DJ the same tape. 537 deals are pinned, and so are a
  link and what the last release with lists saved.
- Scores, standings and searches agree with slow models. So do two tabs, and their notices, as the
  storage fills and empties at random.
- Two deals whose first six cards look alike give the same page, but for their numbers and the DJ's
  totals, with up to two cards on the tape. So do two sealed tapes with one name and total. No back's
  song is on the page before side B plays it, unless you skip, reload or search.
- A link that's cut short anywhere, or has a letter changed, is damaged. Whatever is typed into a
  label, the saved sleeve gets only characters that SVG allows.
- No save writes as much as 1,000 bytes, with 100 tapes or with none. Searching is tried on 3,650.
- Each screen fits a window 320 pixels wide when it's used with a mouse, with thirty friends too.
  With touch, playback is tried on eight screens, from 320 by 480 and 568 by 320 up, and the notice at
  320 by 568.
- In a real browser, `test/` opens four links at once, and removes a friend's tape from a full
  storage. `slow/killed-browser.mjs` kills one a minute after a tape is made beside 3,650 others. It
  takes three minutes, so run it by hand.

## The code

It's all in `site/src`, where a file's styles and tests have its name. `finding.tests` has the page
tests of "Find a tape", those in `saving/` are named for their subjects, and `helpers/` has what the
tests share.

| | Files |
|-|-|
| Rules, with no vars or views | `songs`, `deck`, `game`, `runs`, `score`, `dj`, `library`, `label`, `daily`, `music`, `search` |
| The same, for friends' tapes | `takes`, `take_keys`, `link`, `inbox`, `ranking` |
| Only for proofs | `rulebook`, `hidden` |
| State and the browser | `session`, `friends`, `player_name`, `link_opener`, `shelving`, `keys`, `sound`, `sharing` |
| Saving, in `saving/` | `ledger` (start there), `own_ledger`, `own_order`, `friend_ledger`, `friend_order`, `keeper`, `drawer` |
| Only for earlier releases' saves, in `saving/` | `older`, `older_storage` |
| Making a tape | `board`, `desk`, `hand`, `pencils`, `legend` |
| Hearing it, and its sleeve | `playback`, `result`, `sleeve`, `covers`, `tally`, `standings` |
| The frame, and shared drawings | `app`, `help`, `shelf`, `unsaved_notice`, `well`, `strip`, `cards`, `cassette` |

A saved tape holds moves and no songs. So a change to the catalog in `deck.stet`, to the scoring or to
the DJ would change the tapes that people already have, and the pins in `deck.tests` and `dj.tests`
are there to stop that. A friend's tape is checked against the rules as it's read, so `saved/` records
those too, along with the link's format.

The page uses Stet's look, icons, dialogs, tabs, toasts, tooltips and shortcuts, extra/data_table for
the standings, and the drag of extra/sortable. Six parts were left:

- extra/sortable's lists let a row go anywhere, and a card may go only on an end.
- extra/undo goes back to a whole earlier state, which would return the pencil and the drawn card.
- extra/data_table draws no other list. The track list is part of an SVG that's saved as a file, the
  shelf is a list of buttons, and sealed tapes are short sentences.
- widgets/combobox offers options to pick from, and "Find a tape" only hides some of the shelf's rows.
- storage.records loads and saves a moment late, but a move has to be made on the newest saved tape,
  and a link's tape saved before the address is cleared. So `drawer.stet` does its job in plain
  storage, which holds about 5 MB.
- Stet's notice of a failed save can be dismissed, and floats over the page.
