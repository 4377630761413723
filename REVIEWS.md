# Reviews

## 2027-01-08, at 0cc39e9

Three bugs were found. The first two need a damaged save, and the third is only a matter of looks. None was found in the puzzles, the hints, the signs or the trials.

### What was tried

- The built page in Chromium, for about 10,000 random steps by mouse, keys and touch, on all four rinks. After each one, the save, every sign, the trial and Undo were compared with a separate model. They always agreed.
- As native code, every puzzle's signs were recounted, and its hints were followed to the end from blank ice and from five sets of right marks. A separate solver found just one answer for each of 800 puzzles, and the numbers and places in their 49,138 hints were recounted.
- Odd and huge typed numbers, keys after the focused button has gone, a drag that ends off the ice, and screens from 320 pixels wide.
- Two tabs, Back, a killed browser, full storage, an earlier version of the page, and saves that were cut short or damaged. With all 39,996 puzzles saved, a move took 0.35 s.

To try a save below, put it in localStorage under `stet-account/:unsent/logbook` while the game isn't open, and then open the game.

### Bugs

1. **One damaged entry can erase another puzzle's marks and win, with no warning.**
   - **Input.** Cross out A1 and E1 on pond No. 12, and then solve pond No. 1. Delete one character from the save, the `2` of `12`, which leaves this:

         {"entries":[{"rink":"pond","number":1,"marks":"X...X....................","was_solved":false},{"rink":"pond","number":1,"marks":".S.S.....S...S...S......S","was_solved":true}]}

   - **The right answer.** No. 1's own entry is untouched, so its marks and its win should survive. README.md says "A damaged entry in a save never costs another puzzle's marks or win. Every entry that can be read is kept". Even if the page can't tell which entry is the true one, it shouldn't drop one without saying so and keeping the text.
   - **What it did.** No. 1 opens with No. 12's two crosses, "0 of 6 skaters seated" and no warning. After one move, or just Next puzzle and Previous puzzle, the solved entry is gone from the save. There's no copy under `logbook.unread` or any other key.

2. **An unknown symbol that isn't ASCII moves every mark after it.**
   - **Input.** This save has `×` on A1, skaters on B1, D1 and E2, and a cross on A3:

         {"entries":[{"rink":"pond","number":1,"marks":"×S.S.....SX.............."}]}

   - **The right answer.** A1 is blank and the rest stay put, as they do with `?` in place of `×`. README.md says "An unknown symbol among an entry's marks leaves just that spot blank".
   - **What it did.** It shows skaters on C1, E1 and A3, and a cross on B3, with no warning. The next move saves them there, and no copy is kept. `é` does the same, and `�` (U+FFFD) moves them by two spots.

3. **On a phone, every tap flashes the whole picture blue.**
   - **Input.** In Chromium's emulation of a phone, at 390 by 800, tap B1 with a finger, and take a screenshot at once. A real phone wasn't tried.
   - **The right answer.** The skater appears, and the rest of the picture keeps its colors, as it does for a mouse. Tapping is how the game is played, and a sign's color says how it stands.
   - **What it did.** The ice, the signs and the woods all go under a blue wash for a fraction of a second, which turns dawn's signs gray. It happens with reduced motion too.

### For the owner to decide

Each of these was seen, and none is counted as a bug. README.md names the last three as choices.

- **Should more kinds of damage get the warning?** If an entry's `marks` lose a character, every later mark moves back a spot. If the names `marks` and `was_solved` are misspelled, the puzzle opens blank and unsolved. The page says nothing in either case.
- **Does it matter that two tabs can lose a move by saving at the same instant?** With the tabs on different puzzles, 11 of 20 such pairs of moves lost one, with no warning. At 25 ms apart none did, so one player is unlikely to meet it.
- **Should a right click on a sign seat skaters?** Anywhere else it crosses out. With crosses on A1, C1 and E1 of pond No. 1, and Cross in hand, a right click on row 1's sign at dusk seats B1 and D1.
- **Is it all right that going back to a version from before trials loses them?** That version (80a41d9) dropped a saved trial with no warning, and it stayed lost when today's page came back. An old tab that's merely left open did no harm: it couldn't save, and said so.
- **Should the page say when it has no room to keep a damaged save's text?** With 39,996 entries and one of them damaged, it gave the usual warning and kept the other 39,995, but kept no copy.
