# Reviews

## 2027-01-08, at 9998110

One small bug, in the search. None was found in the rules, the scoring, the links or the saving.

### What was tried

All of it was on the released page in Chromium, and none on a real phone.

- Twelve random games, with rewinds and reloads, against a separate model of the line and the
  scoring. Each went by its link to a second browser, with odd titles and names, and had its sleeve saved.
- Searching in Greek, Turkish, Georgian, Vietnamese, Hindi, Korean, Japanese and emoji, with seven
  device languages, during playback, and on 3,650 tapes (0.14 s for the first letter, then 0.03 s).
- Odd deal numbers, links with text after them, one's own old links, midnight, Back with a dialog
  open, double clicks and taps, game keys with the shelf open, and a screen 320 pixels wide.
- Storage that's full, blocked, cut short, or both full and cut short. Two tabs that move, receive,
  remove, rename and record over.

### Bugs

1. **A tape isn't found by the title that it's shown with, if that was typed with two spaces in a row.**
   - Input: play deal 1, and title it `Late  Bus`, with two spaces. The sleeve and the shelf both show
     "Late Bus", with one. Type `Late Bus` in "Find a tape".
   - Right answer: that row, under "1 of 1 deal". README.md says that a tape is found by "the title
     that it's shown with".
   - What it did: "No tape matches." `late` finds it, and so does `Late  Bus`. A no-break space in a
     title does the same.

### For the owner to decide

These aren't counted as bugs, but each could hurt a player. Each was seen, and the worst are first.

1. **After one Dismiss, saves go on failing in silence.** Fill the storage, add a card, and dismiss
   the notice. Then make, play and title a whole tape of a new deal. Nothing more is said, and the
   shelf lists both tapes, but a reload loses them. The notice came back only once a save had worked
   and another had failed. README.md says "If a save fails, the page says so". Is once enough?
2. **A save that's cut short empties the whole shelf,** as README.md says. With just the last character
   missing, none of five tapes opens. The text is kept under `tapes.unread`, but the page can't bring
   it back, and the shelf's warning goes at the next save. Friends' tapes go the same way.
3. **Pressing Enter twice on the twelfth card plays the tape,** since the focus jumps from the end's
   button to "Play the tape". The unspent pencils are lost, and another try is a retake, with no place.
   A double click there counts once. Should this?
4. **A Play that couldn't be saved can be taken back.** Fill a tape, fill the storage, play it and read
   side B. Make room and reload. It's unplayed and can be rewound, and it's still a first take.
5. **A curly apostrophe doesn't match a straight one.** `School’s Done`, as a keyboard with smart
   punctuation types it, doesn't find the song "School's Done". Nor does `mum's` find "Mum’s mix".
6. **Your own link can make you your own rival.** Copy it, fill in "Your name", and open it: the
   standings have both "You 106" and "A friend 106". It's also kept as a friend's after you record over.
7. **A link with a `.` or `)` after it is called damaged,** though the whole tape is there.
8. **An older, unsaved change can undo a newer one, without a word.** While saves are failing, remove
   Ana's tape. Make room, and open her link in a second tab. The first tab's next label removes her
   from both. Likewise, an unsaved name replaces one that another tab has saved since.
9. **The shelf spoils the ending.** Open it while side A is first playing, and it already says
   "87 Silver" and finds side B's songs.
10. **At 320 pixels, a row shows only about eight letters of its title,** which makes it hard to pick
    one from a search.

## 2027-01-09, at 668273f

A second look at the same code, where the first didn't go. There are three bugs: one loses a tape,
but only in a killed browser with years of tapes, and two are small faults in the look. None was
found in the rules, the scoring or the search. The bug and the cases above are still open.

### What was tried

All of it was on the released page in Chromium. Touch and high contrast were simulated, and the only
fonts were DejaVu, Liberation and Noto's emoji.

- Killing the browser with 5 to 3,650 tapes, opening several links together, a frozen tab, a page
  that Back restores after another tab has moved, and a save that's damaged twice.
- Ten years of tapes with two friends a day, on a processor slowed four times (0.8 s for a search's
  first letter, and 0.3 s for a move). Tabbing through 300 rows of uneven height.
- The board, result, playback, shelf and help at 13 sizes, most with touch and some held sideways.
  High contrast, reduced motion, and double taps on the shelf's rows and on Play.
- French and Russian keyboards, modifier keys, and Korean and Japanese composition in a title. Time
  zones from −11 to +14, with Thai, Persian, Arabic and Hebrew as the device's language.
- Plain HTTP, a folder with spaces and accents, `index.html` in the address, and links that an app
  has escaped or added to. Sleeves saved under odd titles, one of them opened as a file.

### Bugs

1. **With a long shelf, a killed browser loses much more than its last minute: a whole finished tape.**
   - Input: start the browser with 3,650 played tapes saved, and open deal 1. Add a card every five
     seconds, play the tape, and title it. Leave the tab open for five minutes. Then kill all of the
     browser's processes with SIGKILL, start it again, and open deal 1.
   - Right answer: the finished tape and its title. README.md says that a killed browser "can lose
     its last minute of saves", and the ticket plans for a shelf of this size.
   - What it did: "1 of 12 on the tape", with no warning, in both of two runs. Six minutes of saves
     were gone, and the deal is a first take again, with its backs known. The same happened with
     1,825 tapes and a wait of two minutes. The older tapes were all kept. Nothing was lost with
     1,095 tapes and a wait of 70 seconds, or with 3,650 and an ordinary quit.
2. **On a touch screen 320 pixels wide, your own result scrolls sideways.**
   - Input: at 320 × 640, with touch on (`pointer: coarse`), finish deal 1 and go down to the buttons.
   - Right answer: it fits. README.md lists that width as tested, and `app.tests` has "every screen
     fits a small phone".
   - What it did: the page is 332 pixels wide, and "Challenge a friend" runs off the right edge. It
     fits at 320 with a mouse, and at 344 with touch. The amount may depend on the font.
3. **In a light high-contrast theme, the Sound button can't be seen while the sound is on.**
   - Input: open the page with `forced-colors: active` and a light scheme.
   - Right answer: it's as readable as the four buttons beside it. The sound starts on, and this is
     the page's only way to turn it off.
   - What it did: its word, icon and border are cream (#f7eedb) on white. They're black once it's off.

### For the owner to decide

These aren't counted as bugs, but each could hurt a player. Each was seen, and the worst are first.

1. **Opening friends' links together usually loses some.** README.md allows that "two tabs that save
   at the same instant can lose one", but it takes no luck: opening a set of links in tabs does it.
   Two links lost one in 6 of 8 tries. Four lost one to three in all 8. With a year of tapes and three
   friends a day, links 0.1 s apart lost some in all 8, and 0.3 s apart in none. Nothing is said, and
   each tab has already cleared its link from the address, so a reload can't bring the tape back.
2. **On a short screen, playback scrolls its own score out of sight.** Tap Play at 375 × 553, or at
   844 × 390, a phone held sideways. The page moves down to "Skip to the sleeve", and the points, the
   runs and the cards' tempos are above the top edge through both sides. It's fine at 390 × 664.
3. **An arrow adds the picked card, and not the one with the focus.** In deal 2, Tab to Platform Nine
   and press →. Iron Tango goes on the tape, and taking it back costs a pencil.
4. **The keys depend on the keyboard's layout.** On a Russian one the R key doesn't rewind, and on a
   French one the top row's numbers pick only with Shift.
5. **A friend can be named "You" or "The DJ",** so the standings have two such rows, told apart only
   by their style. A name that's just a zero-width space gives a row with no name.
