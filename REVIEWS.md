# Reviews

Each review tells of the page as it was then. Their bugs have since been fixed, apart from the blank charts and shore, and the owner has settled their questions as things stood. README.md has what holds today.

## 2027-01-08, at 0cc39e9

Three bugs were found. The first two need a damaged save, and the third is only a matter of looks. None was found in the puzzles, the hints, the signs or the trials.

### What was tried

- The built page in Chromium, for about 10,000 random steps by mouse, keys and touch, on all four rinks. After each one, the save, every sign, the trial and Undo were compared with a separate model. They always agreed.
- As native code, every puzzle's signs were recounted, and its hints were followed to the end from blank ice and from five sets of right marks. A separate solver found just one answer for each of 800 puzzles, and the numbers and places in their 49,138 hints were recounted.
- Odd and huge typed numbers, keys after the focused button has gone, a drag that ends off the ice, and screens from 320 pixels wide.
- Two tabs, Back, a killed browser, full storage, an earlier version of the page, and saves that were cut short or damaged. With all 39,996 puzzles saved, a move took 0.35 s.

To try a save below, put it in localStorage under `stet-account/:unsent/logbook` while the game isn't open, and then open the game.

### Bugs

1. **One damaged entry can erase another puzzle's marks and win, with no warning.**
   - **Input.** Cross out A1 and E1 on pond No. 12, and then solve pond No. 1. Delete one character from the save, the `2` of `12`, which leaves this:

         {"entries":[{"rink":"pond","number":1,"marks":"X...X....................","was_solved":false},{"rink":"pond","number":1,"marks":".S.S.....S...S...S......S","was_solved":true}]}

   - **The right answer.** No. 1's own entry is untouched, so its marks and its win should survive. README.md says "A damaged entry in a save never costs another puzzle's marks or win. Every entry that can be read is kept". Even if the page can't tell which entry is the true one, it shouldn't drop one without saying so and keeping the text.
   - **What it did.** No. 1 opens with No. 12's two crosses, "0 of 6 skaters seated" and no warning. After one move, or just Next puzzle and Previous puzzle, the solved entry is gone from the save. There's no copy under `logbook.unread` or any other key.

2. **An unknown symbol that isn't ASCII moves every mark after it.**
   - **Input.** This save has `×` on A1, skaters on B1, D1 and E2, and a cross on A3:

         {"entries":[{"rink":"pond","number":1,"marks":"×S.S.....SX.............."}]}

   - **The right answer.** A1 is blank and the rest stay put, as they do with `?` in place of `×`. README.md says "An unknown symbol among an entry's marks leaves just that spot blank".
   - **What it did.** It shows skaters on C1, E1 and A3, and a cross on B3, with no warning. The next move saves them there, and no copy is kept. `é` does the same, and `�` (U+FFFD) moves them by two spots.

3. **On a phone, every tap flashes the whole picture blue.**
   - **Input.** In Chromium's emulation of a phone, at 390 by 800, tap B1 with a finger, and take a screenshot at once. A real phone wasn't tried.
   - **The right answer.** The skater appears, and the rest of the picture keeps its colors, as it does for a mouse. Tapping is how the game is played, and a sign's color says how it stands.
   - **What it did.** The ice, the signs and the woods all go under a blue wash for a fraction of a second, which turns dawn's signs gray. It happens with reduced motion too.

### For the owner to decide

Each of these was seen, and none is counted as a bug. README.md names the last three as choices.

- **Should more kinds of damage get the warning?** If an entry's `marks` lose a character, every later mark moves back a spot. If the names `marks` and `was_solved` are misspelled, the puzzle opens blank and unsolved. The page says nothing in either case.
- **Does it matter that two tabs can lose a move by saving at the same instant?** With the tabs on different puzzles, 11 of 20 such pairs of moves lost one, with no warning. At 25 ms apart none did, so one player is unlikely to meet it.
- **Should a right click on a sign seat skaters?** Anywhere else it crosses out. With crosses on A1, C1 and E1 of pond No. 1, and Cross in hand, a right click on row 1's sign at dusk seats B1 and D1.
- **Is it all right that going back to a version from before trials loses them?** That version (80a41d9) dropped a saved trial with no warning, and it stayed lost when today's page came back. An old tab that's merely left open did no harm: it couldn't save, and said so.
- **Should the page say when it has no room to keep a damaged save's text?** With 39,996 entries and one of them damaged, it gave the usual warning and kept the other 39,995, but kept no copy.

## 2027-01-08, second review, at 5cda7c0

Three more bugs were found. One loses saved work, but only just after a crash. The other two keep part of the page out of sight. The code hasn't changed since the review above, so its bugs are still open.

### What was tried

All of the page's cases used the released site in Chromium. Phones were emulated.

- Reopening after a killed browser: with an early move, in two tabs, after a second crash, and on a damaged save. Also blocked storage, a frozen tab, and a crash of the browser's graphics process.
- Phones held sideways, a tablet, scrolling during play, and forced colors.
- Double presses on the endings, "Mark it", "Clear the ice" and "Play another". Drags through the disk's middle, with the page's text selected, and with keys pressed meanwhile. Caps Lock, modifier keys and a Russian keyboard. Only the last gave any trouble.
- For 847 puzzles, from every rink, the browser's signs were compared with native code's, and all agreed. They include each rink's five slowest to make. The worst, fjord No. 3091, opened in 0.6 s.
- A separate program found, for each hour of all 39,996 puzzles, a wrong seating that fits that hour's signs. So each does need two positions. No two puzzles are the same.

### Bugs

1. **After a crash, a move made as the page opens erases the work that it was about to restore.**
   - **Input.** In a new browser profile, seat B1 on pond No. 1, and wait 9 s. Seat D1, E2, D3, C4 and E5, which wins. Press "Play another", and cross out A1 and E1 on No. 2. Wait 30 s, and kill the whole browser with SIGKILL. Open the game again, and click A5 as soon as the ice appears.
   - **The right answer.** No. 1 is solved and counted, and No. 2 has its crosses, as they are when the click comes a little later. README.md says "Marks are saved in the area that Stet restores after a crash". A move on one puzzle should never cost another's marks.
   - **What it did.** No. 1 has just B1 and A5, its win is gone, and so is No. 2's whole entry. There's no warning, and a reload brings nothing back. This happened in all 10 tries whose click came before the restored marks showed. On the fjord it lost another puzzle's trial too, and a click made while the page was still loading was enough.
   - **How likely it is.** The ice takes moves for about 0.1 s before the work comes back, and for 0.5 to 0.9 s with the processor slowed four times, to stand in for a phone.

2. **On a phone held sideways, the picture can fill the screen and can't be scrolled away, so no button can be reached.**
   - **Input.** Open the game by touch at 800 by 280, which is about what a browser leaves of a sideways phone. Every tool, chart and message is below the screen's edge. Swipe up on the woods. Then flick up on the title, so that the page comes to rest about 116 pixels down, with the whole ice in view, and swipe again. A real phone wasn't tried.
   - **The right answer.** The player can scroll on to Cross, Undo, Hint, Suppose and a trial's endings. README.md says of trials that "It all works by keys alone and by touch alone". A swipe on the woods has no other use.
   - **What it did.** No swipe on the picture scrolls, at 844 by 340 and 667 by 300 either. Slow swipes on the title got no further than 87 pixels, short of the tools, which took a sharp flick. At 116 pixels there's only the picture and an 8-pixel margin on each side. There, 26 of 28 swipes across the screen didn't scroll, and the two that did began 2 pixels from its edge. A reload came back to the same place.

3. **When the browser restarts its graphics, the four charts go blank, and so does the shore.**
   - **Input.** Open pond No. 1, and send the DevTools command `Browser.crashGpuProcess`. That stands in for a reset of the graphics driver.
   - **The right answer.** The whole picture comes back, as the ice itself does. README.md says "Four small charts show every hour at once".
   - **What it did.** Ten seconds later, the charts were still empty cards. The snow and woods were gone, which left the rows' numbers and the columns' letters dark blue on dark blue. A move brought back the charts, but the shore stayed away until the disk was turned. No marks were lost.

### For the owner to decide

Each of these was seen, and none is counted as a bug.

- **Should a second damaged save replace the first one's text?** There's just one `logbook.unread`. It held the only copy of a solved entry, and was overwritten when the page later opened on a save that had lost its last character.
- **Should a stray skater in a save push out true ones?** In pond No. 1's solved marks, change C3's `.` to `S`, which gives `.S.S.....S..SS...S......S`. The page keeps C3, and drops D3 and C4 with no warning. README.md lets a skater who'd meet another go blank, but doesn't say which one.
- **Should a sign that's tapped as a turn begins be the one that's drawn?** A spot is. On blank pond No. 1 at dawn, press R and at once click row 4's sign, which is still drawn smudged. It acts as midnight's sign, and makes five crosses.
- **Should the letter keys work on a keyboard that isn't Latin?** With a Russian layout, the S key marks nothing, though Ctrl+Z undoes.
- **Should the cursor follow a scroll?** At 700 by 600, point at A1 and scroll by one notch of the wheel. The mouse is now over A3, but the cursor stays on A1 until the mouse moves, and S seats a skater there.
- **Is it all right that ponds share answers?** The 9,999 have 1,123 answers among them, with different signs. No. 53 and No. 56 have the same one, and so do No. 1851 and No. 1852.
