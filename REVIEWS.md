# Reviews

## 2027-01-08, at 9998110

One small bug, in the search. None was found in the rules, the scoring, the links or the saving.

### What was tried

All of it was on the released page in Chromium, and none on a real phone.

- Twelve random games, with rewinds and reloads, against a separate model of the line and the
  scoring. Each went by its link to a second browser, with odd titles and names, and had its sleeve saved.
- Searching in Greek, Turkish, Georgian, Vietnamese, Hindi, Korean, Japanese and emoji, with seven
  device languages, during playback, and on 3,650 tapes (0.14 s for the first letter, then 0.03 s).
- Odd deal numbers, links with text after them, one's own old links, midnight, Back with a dialog
  open, double clicks and taps, game keys with the shelf open, and a screen 320 pixels wide.
- Storage that's full, blocked, cut short, or both full and cut short. Two tabs that move, receive,
  remove, rename and record over.

### Bugs

1. **A tape isn't found by the title that it's shown with, if that was typed with two spaces in a row.**
   - Input: play deal 1, and title it `Late  Bus`, with two spaces. The sleeve and the shelf both show
     "Late Bus", with one. Type `Late Bus` in "Find a tape".
   - Right answer: that row, under "1 of 1 deal". README.md says that a tape is found by "the title
     that it's shown with".
   - What it did: "No tape matches." `late` finds it, and so does `Late  Bus`. A no-break space in a
     title does the same.

### For the owner to decide

These aren't counted as bugs, but each could hurt a player. Each was seen, and the worst are first.

1. **After one Dismiss, saves go on failing in silence.** Fill the storage, add a card, and dismiss
   the notice. Then make, play and title a whole tape of a new deal. Nothing more is said, and the
   shelf lists both tapes, but a reload loses them. The notice came back only once a save had worked
   and another had failed. README.md says "If a save fails, the page says so". Is once enough?
2. **A save that's cut short empties the whole shelf,** as README.md says. With just the last character
   missing, none of five tapes opens. The text is kept under `tapes.unread`, but the page can't bring
   it back, and the shelf's warning goes at the next save. Friends' tapes go the same way.
3. **Pressing Enter twice on the twelfth card plays the tape,** since the focus jumps from the end's
   button to "Play the tape". The unspent pencils are lost, and another try is a retake, with no place.
   A double click there counts once. Should this?
4. **A Play that couldn't be saved can be taken back.** Fill a tape, fill the storage, play it and read
   side B. Make room and reload. It's unplayed and can be rewound, and it's still a first take.
5. **A curly apostrophe doesn't match a straight one.** `School’s Done`, as a keyboard with smart
   punctuation types it, doesn't find the song "School's Done". Nor does `mum's` find "Mum’s mix".
6. **Your own link can make you your own rival.** Copy it, fill in "Your name", and open it: the
   standings have both "You 106" and "A friend 106". It's also kept as a friend's after you record over.
7. **A link with a `.` or `)` after it is called damaged,** though the whole tape is there.
8. **An older, unsaved change can undo a newer one, without a word.** While saves are failing, remove
   Ana's tape. Make room, and open her link in a second tab. The first tab's next label removes her
   from both. Likewise, an unsaved name replaces one that another tab has saved since.
9. **The shelf spoils the ending.** Open it while side A is first playing, and it already says
   "87 Silver" and finds side B's songs.
10. **At 320 pixels, a row shows only about eight letters of its title,** which makes it hard to pick
    one from a search.
