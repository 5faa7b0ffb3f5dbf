# Both Sides of the Tape

A patience game for mixtape makers. Every card has a song on each face. You lay twelve in a line,
seeing all of each front but only the mood of its back. The fronts play as side A, the tape flips,
and the backs play in reverse as side B. You end with a cassette sleeve to label and keep.

    stet run --watch    # serves it at http://127.0.0.1:8080
    stet test           # runs the tests, some of which need Chromium
    stet prove          # proves the claims
    stet release        # writes a static site to site/dist, which works in any folder

It's written in Stet, whose pages are experimental. It has been tried only in Chromium.

## How to play

Pick one of the cards in your hand and click an end of the tape, or drag it there. By the keyboard,
a number picks, ← and → add, and R rewinds. When the tape is full, play it.

Neighboring songs score when they make a smooth run:

| Run | Each song | 2 songs | 3 | 4 | 5 | n |
|-|-|-:|-:|-:|-:|-|
| Mood | keeps the mood, and moves by at most 20 BPM | 2 | 6 | 12 | 20 | n(n − 1) |
| Groove | keeps the tempo | 2 | 6 | 12 | 20 | n(n − 1) |
| Fade | is 20 BPM slower | 2 | 6 | 12 | 20 | n(n − 1) |
| Build | is 20 BPM faster | 3 | 9 | 18 | 30 | half as much again |

Side B pays double. A mood has only three tempos, so a back's mood is a hint: Blue is 60 to 100,
Dreamy 80 to 120, Sunny 100 to 140, and Fierce 120 to 160.

## Playing against friends

"Challenge a friend" copies a link that carries your name and your tape: its moves, take and label.
It adds at most 500 characters to the page's address, and shows no song or tempo in readable form.
**Names and takes are on trust.** There's no server, so anyone can sign any name, or pass off a
retake as a first take. Points aren't sent. They're worked out from the moves.

- A link opens its deal with your own tape as it stands, and keeps the friend's. No link changes
  your tapes or takes away a friend's. One that's cut short, or isn't a whole legal game, is said to
  be damaged, and nothing of it is kept.
- A tape with the same deal, name, take and moves as a kept one only brings that one's label up to
  date. If all four match your own tape, nothing is added. A blank name arrives as "A friend".
- Until you play your current take, a friend's tape shows only its name, total and take. Recording
  over keeps friends' tapes, and seals them again.
- Afterward the result has standings, highest first. Equal totals share a place, and list you, then
  friends as they arrived, then the DJ. Retakes follow in the same order, with no place. Awards are
  still against the DJ alone.
- Choose a friend to see their sleeve and sides, listen, or save the sleeve. Their tape can be
  removed, after a yes in a dialog, and its link would bring it back.

## Finding a tape

As you type in "Find a tape", at the top of the shelf, it lists only the deals that match, under a
count such as "2 of 3 deals", or says "No tape matches." A blank field shows the whole shelf.

- A deal matches if the text lies within its name, or within one of these on your tape or a friend's:
  the title that it's shown with, "Made for", the friend's name, or a song's title on either side.
  The DJ's tape isn't searched, and neither are cards that aren't on a tape.
- **A search finds nothing that's still hidden.** Until you play your current take of a deal, your
  side B isn't searched, and a friend's sealed tape is found only by their name. Otherwise typing a
  song's title would give away a back, and so its tempo.
- Capitals make no difference, spaces round the text are ignored, and no character is special.
- Searching only hides rows. It changes no tape, saves nothing and makes no move. The list follows
  other tabs' changes. The field is empty each time that the shelf opens, and an empty shelf has none.

## What was decided here

SPEC.md leaves these open.

- A deal has 16 cards, and you draw back up to four after each move.
- A pencil pulls back the newest card, and the next pencil the one before. You keep what you've drawn
  meanwhile. A rewind shows nothing of a back, and there's none once you've pressed Play.
  Whenever a rewind is allowed, the card that it would pull back is outlined and has a pencil below it.
- The score to beat is that of a DJ, who plays the same deal, sees what you see and never rewinds.
  Up to 15 behind or level is Silver, ahead is Gold, 20 ahead is Platinum, and the rest are Demos.
  The DJ's total is shown from the start, since it's the score to aim at, and so are friends'. Until
  the flip, nothing else on the page depends on a hidden tempo.
- The page opens on the day's deal, by the device's date. `?deal=4711` opens any other. With no deal
  in the address, a reload after midnight opens the new day's, and the old tape waits on the shelf.
- The browser keeps one tape for each deal that you've begun, on the shelf. None can be removed, or
  started again before it's finished. A finished one can be recorded over. If another tab has
  replaced that take by the time of the yes, nothing is erased.
- A retake keeps its points and its award, but it's played with the hidden tempos known. So from take
  2 on, the sleeve, the result's heading, the shelf and the challenge say which take it is.
- If a save fails, the page says so and the game goes on. Once there's room, that tab's next move,
  label or retake saves all of its unsaved work, and keeps what other tabs have saved. If another tab
  saves a change to the same tape first, that tape stands. The first tab takes it up as soon as it
  hears of it, and says that its own unsaved changes to that tape were dropped.
- The tapes are in the browser's plain storage. A browser that's killed can lose its last minute of
  saves, and two tabs that save at the same instant can lose one. A tab that's closed or reloaded
  loses what it couldn't save. The notice is about tapes and your name, and not the sound's switch.
- A saved move that breaks the rules is skipped. A saved tape that can't be read is set aside in the
  browser's storage, its deal starts afresh, and the shelf says so. A second tape for one deal is
  set aside too. If the saved text can't even be split into tapes, the shelf starts empty, and the
  next save keeps that text under `tapes.unread`.
- A link has its tape after a `#`, so the site's host never sees it, and pasting it into a tab that
  has its deal open doesn't reload that tab. Moved to another deal's address, the tape is damaged.
- A link holds up to 96 bytes of a name or of a label's line, which is room for any 24 characters.
- Names are compared exactly, once the spaces round them are trimmed. Whether a link is your own
  tape goes by the name that you have now. Of two links to one tape, the last opened gives its label.
- Sealed tapes are listed as they arrived. Deals that have only friends' tapes top the shelf.
- Friends' tapes and your name are saved apart from your own tapes. What couldn't be saved of them
  is saved with that tab's next move, label or retake, and the tapes with its next link or removal
  too. If another tab saves a change to the same friend's tape first, that stands. The last name to
  be saved stands. A damaged friend's tape is set aside alone, and the shelf says so.
- In a search, accents count, so "zoe" doesn't find "Zoë", and capitals pair by Unicode's default
  rules, not Turkish ones. A deal's name is "Deal no. 7" or "Daily, Jan 8, 2027", without its take.
  A row that's shown as "Blank tape" is found by that title.
- The shelf opens with the focus on Close, so a phone's keyboard doesn't cover it. One Tab reaches
  the field, and Escape closes the shelf from there too.
- There's no server, so someone who edits the browser's storage or reads the code can cheat.

## The rules that it keeps

### Proved

These hold for every deck and every sequence of moves, whether the rules allow them or not.

- **The game takes just the moves that the rules allow, and each does what they say.** A card goes
  from the hand to an end, and none is on the tape twice. The hand has just the cards that are drawn
  and not on the tape, which is always four to seven. `rulebook.stet` states the rules apart from the
  code, and a move, a replay and a saved tape are all proved against it.
- **There are three rewinds.** Each costs a pencil, and returns the newest card to the hand. No move
  gives a pencil back, or takes a card off in any other way. The game names the card to mark just
  when a rewind is allowed, and it's the one that would go. Drawing the mark is only tested.
- **Side B is the exact reverse of side A's cards, showing their other faces.** The game doesn't
  give out side B until a full tape has been flipped, and no move is allowed after that.
- **Hidden tempos are fixed at the deal.** No move changes any face of any card. A card in the hand
  or on the tape gives its true front, and the true mood of its back. A back's tempo is within its
  mood's range, and no song is dealt twice.
- **Hidden tempos stay hidden.** Two decks that differ only in their backs' tempos and titles give
  the same hand, tape, points and hints until the flip, and the same next move by the DJ.
  `hidden.stet` lists what's compared, and doesn't cover a method that's added to `Game` later.
- **Each side is divided into its best-scoring runs, and no song is counted twice.** Runs are smooth
  and score as the table above says, and no other division scores more. The total is side A's points
  plus twice side B's, and the awards fall where they're said to.
- **The figures agree.** A side's brackets come to its total. Its running score is what the brackets
  so far come to, never falls, and reaches that total at the last song. Side A scores what the board
  gave for the full tape. An end's hints are what side A and the hopes rise by if the card goes there.
- **A move, a label or a retake changes only its own tape.** A move is kept just when it's allowed,
  and an edit changes at most one of a label's three parts and nothing else. No method of the
  library removes a tape. Only recording over drops a move, and only from a finished tape whose take
  and moves are the ones that it's given. The page records over one only after a yes in a dialog.
  That it passes the take that the dialog was about is only tested.
- **Catching up after a failed save erases nothing that another tab has saved.** What's then to be
  saved has all that's in storage, but for the tapes that this tab alone has changed. An unsaved tape
  is dropped just when another tab has saved a change to it, and its deal is then reported. Reading
  the storage first, writing the result and telling the player are only tested.
- **A damaged tape takes no other with it.** Once the saved text has been split into tapes, each
  deal's first that can be read is kept, and the rest are set aside. Splitting it is only tested.
  No deal ever has two tapes of yours. Every friend's tape that can be read is kept too.
- **A friend's tape arrives with exactly the cards, runs and points that its maker saw.** What's
  written for any played tape is read back as the same game and take, with the same label if that
  fits its fields. Whatever is read, from a link or from storage, is a whole legal game. Putting it
  in the address, and noticing a link that's cut short or changed, are only tested.
- **A sealed tape gives just its name, total and take.** The rest is given out only with a game
  or a tape that's been flipped. The standings then have the same totals. That the page passes your
  own is only tested.
- **Receiving a tape takes away no other, and changes no other's label.** It goes last, or brings a
  kept one's label up to date, or isn't added if it's your own. Removing takes away just the one,
  and the page does that only after a yes in a dialog. The shelf's counts are those of each deal.
- **Catching up on friends' tapes after a failed save** takes up each that another tab has added,
  relabeled or removed, and leaves every other as this tab has it. Reading and writing are only tested.
- **The standings** are in the order given above, with the places given above, and ranking drops and
  repeats nobody. Giving each row its name, total and take beforehand is only tested.
- **Searching only hides rows.** It never adds, repeats, reorders or alters one. It keeps just the
  deals that have the text within their name, or within one title, "Made for", friend's name or song.
  Working out a deal's name and an untitled tape's title, ignoring capitals and spaces, the count and
  the blank field are only tested.
- **A search finds nothing that's still hidden.** A deal that you haven't played is found only by its
  name, your own title, "Made for" and side A, and your friends' names.

The proofs are about calls that return, so they don't rule out a panic. They stop at the values that
the views are given: none says what's drawn, or that `session.stet` passes the right deal and move.
The compiler checks that only a move, a label, a retake, a name, a link, a removal and the sound's
switch write to storage, but not what they write. It checks that opening a link never reaches the code
that changes your tapes, or that removes a friend's. It also checks that no view calls `deal`, and that
the page reads a game's side B only for the DJ's tape, for kept friends' tapes, and by
`session.outcome_of` and `friends.search_index`, which look up the player's own. So a view can't peek
by filling and flipping a copy. That `session.stet` holds back the DJ's tape until the flip isn't
checked. The claims about the dialogs rely on Stet's experimental model of a page. Nothing is left to
a `tested claim`.

### Checked as it runs

- The DJ makes only legal moves. The page would panic at one that wasn't.
- A saved deal's number, a saved move's card and a saved count of takes are in range, or the tape is
  set aside. The count stops at a billion takes.

### Only tested

- A number always gives the same cards, and the DJ the same tape and score. 537 deals are pinned,
  which use all 48 songs. For three of them, the page's own first hand and score to beat are too.
- Scores agree with a slow model that tries every way to cut up a side.
- What the page shows: the cards, brackets, hints, playback, sleeve, shelf and takes are read back
  and compared with answers that were worked out apart from the code.
- The page draws no hidden tempo. Two deals whose first six cards look alike give the same page,
  but for their numbers and the DJ's totals, with up to two cards on the tape. A full tape is read
  back whole, and "The tape is full" looks the same for a winning tape and a losing one. No back's
  song is on the page before side B plays it, unless you skip or reload.
- Two friends' tapes with one name and total give the same page and shelf, until you press Play.
- The longest link adds at most 500 characters. One that's cut short anywhere, or has a letter
  changed, is damaged. One link is pinned, so that those already sent go on being read.
- Two tabs save, show and report what a model says, as the storage fills and empties at random. A
  second model does the same for friends' tapes, and a third for the standings.
- Typing in "Find a tape" picks no card, makes no move and saves nothing. What it finds agrees with a
  slow model, and it's tried by keyboard, with two tabs, 320 pixels wide and on 3,650 tapes.
- Whatever is typed or pasted into a label, the saved sleeve gets only characters that SVG allows.
- Saving, reloading, damaged saves, two tabs on one tape or on two, full storage, bad links, double
  clicks, held keys, interrupted drags, the standings by keyboard, and a screen 320 pixels wide, with
  thirty friends too.

The music is tested for its timing, and for the browser taking every note, but nobody has listened
to it. Dragging is tested with a mouse and with Chromium's simulated finger, but not on a phone.

## The code

It's all in `site/src`, where a file's styles and tests have its name. The page tests of "Find a tape"
are in `finding.tests`.

| | Files |
|-|-|
| Rules, with no vars or views | `songs`, `deck`, `game`, `runs`, `score`, `dj`, `library`, `label`, `daily`, `music`, `search` |
| The same, for friends' tapes | `takes`, `link`, `inbox`, `ranking` |
| Only for proofs | `rulebook`, `hidden` |
| State and the browser | `session`, `friends`, `keys`, `sound`, `sharing` |
| Making a tape | `board`, `desk`, `hand`, `pencils`, `legend` |
| Hearing it, and its sleeve | `playback`, `result`, `sleeve`, `covers`, `tally`, `standings` |
| The frame, and shared drawings | `app`, `help`, `shelf`, `well`, `strip`, `cards`, `cassette` |

A saved tape is just its deal's number, its moves and its label. So a change to the catalog in
`deck.stet`, to the scoring or to the DJ would change the tapes that people already have. The pins
in `deck.tests` and `dj.tests` are there to stop that. A friend's tape is checked against the rules
as it's read, so `saved/` records those too, along with the link's format.

It uses Stet's look, icons, dialogs, tabs, toasts, tooltips and shortcuts, extra/data_table for the
standings, and the drag of extra/sortable. Four parts were left:

- extra/sortable's lists let a row go anywhere, and a card may go only on an end.
- extra/undo goes back to a whole earlier state, which would return the pencil and the drawn card.
- extra/data_table draws no other list. The track list is part of an SVG that's saved as a file, the
  shelf is a list of buttons, and sealed tapes are short sentences.
- widgets/combobox offers options to pick from, and "Find a tape" only hides some of the shelf's rows.
