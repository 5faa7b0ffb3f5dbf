# Both Sides of the Tape

A patience game for mixtape makers. Every card has a song on each face. You lay twelve in a line,
seeing all of each front but only the mood of its back. The fronts play as side A, the tape flips,
and the backs play in reverse as side B. You end with a cassette sleeve to label and keep.

    stet run --watch    # serves it at http://127.0.0.1:8080
    stet test           # runs the tests, some of which need Chromium
    stet test --scripts # also runs test/, which needs node and drives a real Chromium
    stet prove          # proves the claims
    stet release        # writes a static site to site/dist, which works in any folder

It's written in Stet, whose pages are experimental. It has been tried only in Chromium.

## How to play

Pick one of the cards in your hand and click an end of the tape, or drag it there. By the keyboard,
a number picks, ← and → add, and R rewinds. When the tape is full, play it. As it plays, the
side's letter, points, runs and cards are in sight, even on a short screen, unless you scroll.
"Skip to the sleeve" has the focus, and on a short screen it's right below the cards.

Neighboring songs score when they make a smooth run:

| Run | Each song | 2 songs | 3 | 4 | 5 | n |
|-|-|-:|-:|-:|-:|-|
| Mood | keeps the mood, and moves by at most 20 BPM | 2 | 6 | 12 | 20 | n(n − 1) |
| Groove | keeps the tempo | 2 | 6 | 12 | 20 | n(n − 1) |
| Fade | is 20 BPM slower | 2 | 6 | 12 | 20 | n(n − 1) |
| Build | is 20 BPM faster | 3 | 9 | 18 | 30 | half as much again |

Side B pays double. A mood has only three tempos, so a back's mood is a hint: Blue is 60 to 100,
Dreamy 80 to 120, Sunny 100 to 140, and Fierce 120 to 160.

## Playing against friends

"Challenge a friend" copies a link that carries your name and your tape: its moves, take and label.
It adds at most 500 characters to the page's address, and shows no song or tempo in readable form.
**Names and takes are on trust.** There's no server, so anyone can sign any name, or pass off a
retake as a first take. Points aren't sent. They're worked out from the moves.

- A link opens its deal with your own tape as it stands, and keeps the friend's. No link changes
  your tapes or takes away a friend's. One that's cut short, or isn't a whole legal game, is said to
  be damaged, and nothing of it is kept.
- Links that are opened together are all kept. Their tapes are listed after those that were there
  before, in the same order in every tab. One that you then remove stays removed.
- A tape with the same deal, name, take and moves as a kept one only brings that one's label up to
  date. If all four match your own tape, nothing is added. A blank name arrives as "A friend".
- Until you play your current take, a friend's tape shows only its name, total and take. Recording
  over keeps friends' tapes, and seals them again.
- Afterward the result has standings, highest first. Equal totals share a place, and list you, then
  friends as they arrived, then the DJ. Retakes follow in the same order, with no place. Awards are
  still against the DJ alone.
- Choose a friend to see their sleeve and sides, listen, or save the sleeve. Their tape can be
  removed, after a yes in a dialog, and its link would bring it back.

## Finding a tape

As you type in "Find a tape", at the top of the shelf, it lists only the deals that match, under a
count such as "2 of 3 deals", or says "No tape matches." A blank field shows the whole shelf.

- A deal matches if the text lies within its name, or within one of these on your tape or a friend's:
  the title that it's shown with, "Made for", the friend's name, or a song's title on either side.
  The DJ's tape isn't searched, and neither are cards that aren't on a tape.
- **A search finds nothing that's still hidden.** Until you play your current take of a deal, your
  side B isn't searched, and a friend's sealed tape is found only by their name. Otherwise typing a
  song's title would give away a back, and so its tempo.
- Capitals make no difference, spaces round the text are ignored, and no character is special.
- Any run of spaces, no-break ones too, counts as one space, in what you type and in what's searched.
  A space still has to match a space. Labels and names are kept as they were typed.
- Searching only hides rows. It changes no tape, saves nothing and makes no move. The list follows
  other tabs' changes. The field is empty each time that the shelf opens, and an empty shelf has none.

## What was decided here

SPEC.md leaves these open.

- A deal has 16 cards, and you draw back up to four after each move.
- A pencil pulls back the newest card, and the next pencil the one before. You keep what you've drawn
  meanwhile. A rewind shows nothing of a back, and there's none once you've pressed Play.
  Whenever a rewind is allowed, the card that it would pull back is outlined and has a pencil below it.
- The score to beat is that of a DJ, who plays the same deal, sees what you see and never rewinds.
  Up to 15 behind or level is Silver, ahead is Gold, 20 ahead is Platinum, and the rest are Demos.
  The DJ's total is shown from the start, since it's the score to aim at, and so are friends'. Until
  the flip, nothing else on the page depends on a hidden tempo.
- The page opens on the day's deal, by the device's date. `?deal=4711` opens any other. With no deal
  in the address, a reload after midnight opens the new day's, and the old tape waits on the shelf.
- The browser keeps one tape for each deal that you've begun, on the shelf. None can be removed, or
  started again before it's finished. A finished one can be recorded over. If another tab has
  replaced that take by the time of the yes, nothing is erased.
- A retake keeps its points and its award, but it's played with the hidden tempos known. So from take
  2 on, the sleeve, the result's heading, the shelf and the challenge say which take it is.
- For just as long as a tab has a tape, a friend's tape or a name that it couldn't save, it says so,
  on the board, in playback and on the result. The notice can't be dismissed and covers nothing. It
  scrolls with the page, and is brought into sight as it first appears. It isn't about the sound's
  switch. The game goes on, but a tab that's closed or reloaded loses what it couldn't save.
- Once there's room, that tab's next move, label or retake saves its unsaved work, or as much as
  fits, and keeps what other tabs have saved. If another tab saves a change to the same tape first,
  that tape stands. The first tab takes it up as soon as it hears of it, and says that its own
  unsaved changes to that tape were dropped.
- The tapes are in the browser's plain storage, each under its own key. Tabs that save different
  tapes at the same instant lose nothing. If two change the very same tape, the later save stands.
- A browser that's killed can lose its last minute of saves, however long the shelf is. **It's longer
  only after a large write,** since Chromium then holds back later ones for up to a minute for every
  170 KB. That's about seven minutes for a list of 3,650 tapes, or 14 if a label has a character
  outside Latin-1. These write that much:
  - A tab that's still running an earlier release, each time that it saves.
  - Removing a friend's tape that an earlier release saved, while the storage is full. That rewrites
    that release's list of friends' tapes.
  - Setting aside an earlier release's list that can't be read.
  - Any other page at the same site's address, if it stores a lot.
- Earlier releases saved one list of your tapes and one of friends'. Both are still read, and later
  changes go over them. An earlier release doesn't see those changes. If a tab that's running one
  saves a tape of yours that has also been changed here, the one that's further along stands.
- A saved move that breaks the rules is skipped. A saved tape that can't be read is set aside in the
  browser's storage, and the shelf says so. Its deal starts afresh, or from where an earlier release
  left it. A second tape for one deal is set aside too. If an earlier release's list can't even be
  split into tapes, none of them is shown, and the next save keeps that text under `tapes.unread`.
- A link has its tape after a `#`, so the site's host never sees it, and pasting it into a tab that
  has its deal open doesn't reload that tab. Moved to another deal's address, the tape is damaged.
- A link holds up to 96 bytes of a name or of a label's line, which is room for any 24 characters.
- Names are compared exactly, once the spaces round them are trimmed. Whether a link is your own
  tape goes by the name that you have now. Of two links to one tape, the last opened gives its label.
- Sealed tapes are listed as they arrived. Deals that have only friends' tapes top the shelf.
- Friends' tapes and your name are saved apart from your own tapes. What couldn't be saved of them
  is saved with that tab's next move, label or retake, and the tapes with its next link or removal
  too. If another tab saves a change to the same friend's tape first, that stands. The last name to
  be saved stands. Removing a friend's tape needs no room. A damaged friend's tape is set aside
  alone, and the shelf says so.
- In a search, accents count, so "zoe" doesn't find "Zoë", and capitals pair by Unicode's default
  rules, not Turkish ones. A deal's name is "Deal no. 7" or "Daily, Jan 8, 2027", without its take.
  A row that's shown as "Blank tape" is found by that title.
- The shelf opens with the focus on Close, so a phone's keyboard doesn't cover it. One Tab reaches
  the field, and Escape closes the shelf from there too.
- There's no server, so someone who edits the browser's storage or reads the code can cheat.

## The rules that it keeps

### Proved

These hold for every deck and every sequence of moves, whether the rules allow them or not.

They share one gap. The proofs cover the rules, and **the code that joins the rules to the page is
only tested.** That's the code that draws, that reads and writes the storage and the address, and
that hands each rule the right deal, move or tape. Nor do the proofs rule out a panic.

**Playing**

- **The game takes just the moves that the rules allow, and each does what they say.** A card goes
  from the hand to an end, and none is on the tape twice. The hand has just the cards that are drawn
  and not on the tape, which is always four to seven. A saved tape follows the same rules, which
  `rulebook.stet` states apart from the code.
- **There are three rewinds.** Each costs a pencil, and returns the newest card to the hand. No move
  gives a pencil back, or takes a card off in any other way. There's a card to mark just when a
  rewind is allowed, and it's the one that would go.
- **Side B is the exact reverse of side A's cards, showing their other faces.** The game doesn't
  give out side B until a full tape has been flipped, and no move is allowed after that.
- **Hidden tempos are fixed at the deal.** No move changes any face of any card. A card in the hand
  or on the tape gives its true front, and the true mood of its back. A back's tempo is within its
  mood's range, and no song is dealt twice.
- **Hidden tempos stay hidden.** Until the flip, the backs' tempos and titles make no difference to
  your hand, tape, points or hints, or to the move that the DJ would choose next. They do affect the
  DJ's total and your friends', which are shown from the start.
- **Each side is divided into its best-scoring runs, and no song is counted twice.** Runs are smooth
  and score as the table above says, and no other division scores more. The total is side A's points
  plus twice side B's. The award follows from your total and the DJ's, as given above. Playing the
  DJ's whole game to get theirs is only tested.
- **The figures agree.** The points on a side's runs add up to its total. As it plays, its score is
  that of the runs so far, never falls, and ends at that total. Side A scores what the board gave for
  the full tape. An end's hints are just what the card would add there: to side A, and to side B if
  neighboring backs of one mood always made a Mood run.

**Keeping your tapes**

- **A move, a label or a retake changes only its own tape, and removes none.** A move is kept just
  when it's allowed. Editing a label changes at most one of its three parts, and nothing else. That
  the right part gets what you typed is only tested.
- **Only recording over erases a saved move,** and only from a finished tape, after a yes in a dialog.
  If the take to be erased has been replaced meanwhile, nothing is.
- **Catching up after a failed save erases nothing that another tab has saved.** It drops your
  unsaved changes to a tape just when another tab has saved a change to that tape, and reports which.
- **A damaged tape in an earlier release's list takes no other with it,** so long as the text can
  still be split into tapes. Your first readable tape of each deal is kept, and so is every readable
  friend's. The rest are set aside. That the same goes for a tape under its own key is only tested.
  No deal ever has two tapes of yours.
- **Your tapes from an earlier release keep their places,** and none is lost or set back. Each is as
  it was saved, unless a tape that's at least as far along has been saved for its deal since. The
  order of the deals that were begun later is only tested.

**Friends**

- **A friend's tape arrives with exactly the cards, runs and points that its maker saw.** It has the
  same take, and the same label if that fits its fields. Every friend's tape is a whole legal game.
  That the name arrives as it was typed, and that a cut or changed link is noticed, are only tested.
- **A sealed tape gives just its name, total and take.** It takes a played tape to unseal it, and the
  total is then the same. That the played tape is yours, and of that deal, is only tested.
- **Receiving a tape takes away no other, and changes no other's label.** It's added, or brings a
  kept one's label up to date, or isn't added if it's your own. Removing takes away just the one,
  and only after a yes in a dialog. Each deal's count, as in "3 from friends", is right.
- **A friend's tape from an earlier release is as it was,** unless it's been relabeled or removed
  since. The order of friends' tapes is only tested, and so is giving each a key of its own.
- **Catching up after a failed save** takes up each friend's tape that another tab has added,
  relabeled or removed, and leaves the others as this tab has them. A tab has friends' tapes left to
  save just when one that it shows isn't as it's saved. Showing the notice is only tested.
- **The standings** have the order and the places given above, and ranking drops and repeats nobody.
  Giving each row its name, total and take beforehand is only tested.

**Searching**

- **Searching only hides rows.** It never adds, repeats, reorders or alters one. It keeps just the
  deals that have the text within their name, or within one title, "Made for", friend's name or song.
  Ignoring capitals and spaces, the count and the blank field are only tested.
- **A search finds nothing that's still hidden.** Your side B isn't searched until you've played it,
  and a sealed tape is found only by the friend's name.

Both of those rest on code that's only tested: working out a deal's name and the title that a tape
is shown with, and handing the search your friends' tapes with the right ones sealed.

The compiler also checks that:

- Only a move, a label, a retake, a name, a link, a removal and the sound's switch write to storage.
- Opening a link never reaches the code that changes your tapes, or that removes a friend's. It can
  only save a removal that you'd already made.
- No view deals its own deck, or peeks at side B by filling and flipping a copy of the game. It
  doesn't check that the DJ's tape is held back until the flip.

The claims about the dialogs rely on Stet's experimental model of a page. `hidden.stet` lists what's
proved to give no tempo away, and doesn't cover a method that's added to `Game` later. Nothing is left
to a `tested claim`.

### Checked as it runs

- The DJ makes only legal moves. The page would panic at one that wasn't.
- A saved deal's number, a saved move's card and a saved count of takes are in range, or the tape is
  set aside. The count stops at a billion takes.

### Only tested

- A number always gives the same cards, and the DJ the same tape and score. 537 deals are pinned,
  which use all 48 songs. For three of them, the page's own first hand and score to beat are too.
- Scores agree with a slow model that tries every way to cut up a side.
- What the page shows: the cards, brackets, hints, playback, sleeve, shelf and takes are read back
  and compared with answers that were worked out apart from the code.
- The page draws no hidden tempo. Two deals whose first six cards look alike give the same page,
  but for their numbers and the DJ's totals, with up to two cards on the tape. A full tape is read
  back whole, and "The tape is full" looks the same for a winning tape and a losing one. No back's
  song is on the page before side B plays it, unless you skip or reload.
- Two friends' tapes with one name and total give the same page and shelf, until you press Play.
- The longest link adds at most 500 characters. One that's cut short anywhere, or has a letter
  changed, is damaged. One link is pinned, so that those already sent go on being read.
- Two tabs save, show and report what a model says, as the storage fills and empties at random. A
  second model does the same for friends' tapes, and a third for the standings. The notice of unsaved
  work is compared with those at every step, and with a fourth for your name. At 320 by 568 it's in
  sight on each screen, and covers no card or control.
- Tabs that open links, remove tapes or make moves at one instant lose nothing, and agree on the
  order. `test/links-together.mjs` opens four links at once in a real browser, eight times over.
- No move, label, name, link, removal or retake writes as much as 1,000 bytes, with 100 tapes or with
  none. `slow/killed-browser.mjs` kills a real browser a minute after a tape is made beside 3,650
  others, and finds it whole. It takes three minutes, so run it by hand.
- What the last release saved opens as it was. A friend's tape from it can be removed from a real
  storage that's full.
- Playback stays in sight on eight screens, from 320 by 480 and 568 by 320 up.
- Typing in "Find a tape" picks no card, makes no move and saves nothing. What it finds agrees with a
  slow model, and it's tried by keyboard, with two tabs, 320 pixels wide and on 3,650 tapes.
- Whatever is typed or pasted into a label, the saved sleeve gets only characters that SVG allows.
- Saving, reloading, damaged saves, two tabs on one tape or on two, full storage, bad links, double
  clicks, held keys, interrupted drags, the standings by keyboard, and a screen 320 pixels wide, with
  thirty friends too.

The music is tested for its timing, and for the browser taking every note, but nobody has listened
to it. Dragging is tested with a mouse and with Chromium's simulated finger, but not on a phone.

## The code

It's all in `site/src`, where a file's styles and tests have its name. The page tests of "Find a tape"
are in `finding.tests`, and those of tabs that save at once are in `together.tests`.

| | Files |
|-|-|
| Rules, with no vars or views | `songs`, `deck`, `game`, `runs`, `score`, `dj`, `library`, `label`, `daily`, `music`, `search` |
| The same, for friends' tapes | `takes`, `link`, `inbox`, `ranking` |
| Only for proofs | `rulebook`, `hidden` |
| State and the browser | `session`, `friends`, `drawer`, `keys`, `sound`, `sharing` |
| Making a tape | `board`, `desk`, `hand`, `pencils`, `legend` |
| Hearing it, and its sleeve | `playback`, `result`, `sleeve`, `covers`, `tally`, `standings` |
| The frame, and shared drawings | `app`, `help`, `shelf`, `unsaved`, `well`, `strip`, `cards`, `cassette` |

A saved tape is just its deal's number, its moves and its label. So a change to the catalog in
`deck.stet`, to the scoring or to the DJ would change the tapes that people already have. The pins
in `deck.tests` and `dj.tests` are there to stop that. A friend's tape is checked against the rules
as it's read, so `saved/` records those too, along with the link's format.

It uses Stet's look, icons, dialogs, tabs, toasts, tooltips and shortcuts, extra/data_table for the
standings, and the drag of extra/sortable. Six parts were left:

- extra/sortable's lists let a row go anywhere, and a card may go only on an end.
- extra/undo goes back to a whole earlier state, which would return the pencil and the drawn card.
- extra/data_table draws no other list. The track list is part of an SVG that's saved as a file, the
  shelf is a list of buttons, and sealed tapes are short sentences.
- widgets/combobox offers options to pick from, and "Find a tape" only hides some of the shelf's rows.
- storage.records would keep each tape by itself, but it loads and saves a moment late. A move has to
  be made on the newest saved tape, and a link's tape saved before the address is cleared. So
  `drawer.stet` does the same in plain storage, where the tapes have about 5 MB, as before.
- Stet's notice of a failed save can be dismissed, and floats over the page.
