# The Ice Carousel

The Ice Carousel is a logic puzzle on a frozen lake. A disk has been cut in the ice, and it goes round once a day, through dawn, noon, dusk and midnight. Signs on the shore count the skaters in each row and column at each of those hours, but many are smudged out. You win by finding the one seating that fits them all, with nobody ever directly beside anyone else.

There are four rinks, from the 5×5 pond to the 8×8 fjord, with 9,999 numbered puzzles each. The game is a web page with no server, and it keeps your marks in the browser.

## Your first game

You need Stet, and Node 22.15 or later. Stet's web pages are experimental, and this one has been tried only in Chromium. In this folder, run:

    stet run --watch

Open http://127.0.0.1:8080. On a first visit it shows pond No. 1, which has six skaters to seat. Columns have letters and rows have numbers, so A1 is at the top left. The four small charts show every hour at once, and pressing one turns the disk to that hour.

1. Press **Midnight**. The signs of row 4 and column A both say 0. Tap each sign, and it crosses out its line.
2. Press **Noon**. The disk has carried three of those crosses into row 2, which needs one skater and has just one spot left. Tap its sign to seat a skater on E2.
3. Press **Dawn**. Column E needs one more skater, and only E5 is open. Tap its sign.
4. Press **Dusk**. Tap row 2's sign to seat C2, and then row 1's to seat B1 and D1.
5. Row 3 needs the last skater, and only B3 is open. Tap B3, and the page says "Solved! Light the lanterns".

You can also turn the disk by dragging it. If you're stuck, **Hint** gives the next step, and **Suppose** lets you try out a guess. The ? button explains the controls and lists the keys.

## Rules that must always hold

A *spot* is a piece of ice. It's *open* if it has no skater or cross, and a skater there would meet nobody. A skater or a cross is *right* if it agrees with the answer.

1. **No puzzle ever changes.** A rink and a number give the same puzzle, however it's reached.
2. **Each puzzle has exactly one answer, which takes evidence from at least two hours.**
3. **Skaters never share a side at any hour,** in the answer or on the ice, however a trial starts or ends.
4. **A turn carries every mark and note on the disk, and four quarter turns restore them exactly.**
5. **Right marks never lead you astray.** While all of yours are right, no sign is broken, no sign or hint makes a wrong mark, and no skater of the answer is refused.
6. **The pencil never makes or removes a skater or a cross,** on a spot or through a sign.
7. **Choosing a sign never changes a skater or a cross that's already on the ice.** One Undo takes back all that it did, and brings back any notes that it covered.
8. **"Go back" restores every mark and note exactly,** whatever was done in the trial, through any turns and reloads.
9. **No firm mark changes during a trial,** and a trial mark becomes firm only by "Keep" or a win.
10. **A damaged entry in a save never costs another puzzle its marks or its win.** A second entry for a puzzle never costs its win, counts it twice or passes without a warning.
11. **Nothing that's done while the page opens costs work that it would have restored.**

## The other rules

### Puzzles

- The number of skaters is given, and counts as known at every hour. No puzzle needs a guess, and the pond takes nothing but counting. Two puzzles may have the same answer.
- A puzzle opens at dawn, with the marks that were left on it. The disk turns clockwise, and the fixed ice stays put.
- You can tap a puzzle's number to type another on the same rink, and confirm it with Enter or Go. Only digits that make 1 to 9999 are taken, with any leading zeros and surrounding spaces. Anything else stays in the field, with a sentence that gives the range. No key acts on the ice while you type.
- Escape, Cancel, or pressing or tabbing to anything else drops a typed number. A number that's dropped or refused changes nothing, and nor does choosing the open puzzle's own number or rink.
- A puzzle is solved just when your skaters fit every clue. It then takes no marks until a move is undone or the ice is cleared, and it stays counted as solved.

### Marks

- A tap on a spot uses the tool in hand, which is Skater, Cross or Pencil. Skater and Cross take their own mark off again, and the pencil goes from a possible skater to a possible cross to nothing. A right click and the X key make a cross, the S key seats a skater, and "Mark it" makes a hint's marks, even with the pencil in hand. The middle button does nothing.
- A skater who would meet another is refused, with the hour and the places, and nothing changes. A blank spot that a skater rules out shrinks to a dot.
- A pencil note may go on any spot with no skater or cross. No dot, sign or hint takes notice of it.
- Turning isn't a move, so Undo leaves the disk where it is.

### Signs

- A sign is *met* when its line has just as many skaters as it counts. It's *broken*, and turns red, when the line has too many, or too few open spots are left. That goes by counting alone, so seeing that the spots are too close together is your work.
- You choose a sign by a tap or a right click, or by Shift+← and Shift+↑ for the cursor's row and column. That lights up its line, and the page reports on it. As a turn begins you get the new hour's sign, even if the old one is still drawn.
- With the pencil in hand, that's all. With Skater or Cross, a met sign also crosses out its open spots, and a sign that needs all of its open spots seats a skater on each. Those marks cover any notes, and the sign stays lit unless they win.
- If two of those skaters would meet, the sign makes no move. It lights up and says "Too close", with the hour and the two places, but it isn't broken.
- Choosing a lit sign again puts it out, unless it has marks that it hasn't yet tried to make, as when the pencil lit it and another tool is now in hand.

### Hints

- If a skater or a cross is wrong, the hint takes a wrong one off. Any other hint marks one or more open spots, and shows which hours its evidence comes from.
- "At noon, 3 of its spots (A3, C3 and E3) would be beside a skater" counts each spot of the line that shares a side with a skater at that hour, once. It counts even if it has a cross or a note, or is ruled out in another way too, so a hint's numbers can overlap. The places are those of the hour named, in reading order. No hint about the whole rink has this sentence.
- "Would stand beside 2 of them, at dawn and midnight" counts the open spots over those hours together, each once.

### Trials

- Suppose makes the page wait for a skater or a cross on an open spot, by tap, right click or key. That mark is the *supposition*, and it starts a trial. Suppose is off during a trial and on a solved puzzle. When it starts the waiting, it swaps the pencil for Skater, and doesn't hand it back.
- Any other move calls the waiting off and is made as usual, so the marks of a sign or a hint are firm. A second press, Escape, Undo, Redo, leaving the puzzle, a reload and another tab's move on the puzzle call it off too. A refused mark doesn't, and nor does turning, changing tools, lighting a sign or asking for a hint.
- During a trial, new skaters and crosses are *trial marks*, earlier ones are *firm*, and both count alike. On the ice and in the charts, a trial mark stands on a diamond and the supposition on a star. The cursor's description tells them apart too.
- Firm marks and the supposition are locked. Trying to change one says so, even if a skater there would also be too close. The pencil on one says nothing.
- The page names the supposition, at its place for the hour shown. It also names the first broken sign, going from dawn to midnight, and at each hour through the rows and then the columns. Hints are off, and nothing else reveals whether the supposition is right.
- "Keep" makes the trial marks firm, and so does a win. "Go back" returns to just before the supposition. "Rule it out" goes back, and puts the opposite mark firmly on the supposed spot. None of them turns the disk. "Clear the ice" ends a trial too.
- The supposition is one move, and so is each ending. Undoing the supposition ends the trial. Undoing an ending, a win or a clearing brings it back, unless the supposition itself was the win.

### The screen, the keys and touch

- The charts dim a sign that's met and has no open spot left. On a solved puzzle they dim every sign, and show blank spots and notes as dots. Their numerals are enlarged on a phone.
- The cursor follows the mouse, but not a scroll. The letter keys need a Latin layout, and holding one marks or turns just once.
- A whole trial can be played by keys alone or by touch alone. On a 390 by 800 phone, the whole ice and the three endings show together.
- Every button can be reached by touch, whichever way a phone is held, and a tap changes only what a click would.
- A swipe up or down on the woods or the snow scrolls the page, and marks nothing. One on the ice or a sign doesn't scroll, unless the page is still gliding after a flick.

### Saving

- A save has an *entry* for each puzzle, with its marks, its win and any trial. The trial is saved beside the marks from before it. The game still plays when storage is blocked.
- Tabs on the same puzzle share its marks and its trial. If a tab has missed another's save, its next move is dropped, and it shows the newer marks.
- The game can be played as soon as it appears, but nothing is saved until whatever a crash took has come back. If the save has changed by then, all the early moves are dropped, and otherwise they're saved.
- A save that has the whole answer, in firm marks or in a trial, opens as a counted win. Like any solved puzzle, it opens with the disk still and nothing to undo.
- Earlier versions saved in the browser's ordinary storage. Such a save is read by the same rules, and is carried over at the first new save. What those versions save after that isn't seen.

### Damaged saves

- An entry can't be read if its rink or number is missing or doesn't exist, a field has the wrong type, or its JSON is broken, as by a bare quotation mark. Nor can it if part of its trial is missing, or the trial has an unknown symbol, skaters who meet, a changed firm mark or a supposition that couldn't have been made. Such an entry is left out whole, so its trial is never read as firm marks.
- Of a puzzle's readable entries, the first that's marked as solved is kept, or else the first, and the rest are left out whole. The page opens on the last entry that's kept.
- A save that's cut short, or is otherwise no longer JSON, still gives up the entries that are whole. If a damaged save has none, any earlier version's save stands in.
- In each of those cases, the page keeps the original text under `logbook.unread`, and shows a warning that can be dismissed and doesn't stop play. It does so each time that it opens, until a later move has been saved. A save that's damaged while the page is open is reported just before it's saved over.
- An unknown symbol among an entry's marks, such as ?, × or 😀, leaves just that spot blank, with no warning. Each Unicode code point takes one spot, so a symbol that's built from several, such as a flag, takes several.

## Limits

Each of these can cost a player's work:

- **Undo is forgotten at a reload or a change of puzzle.** "Clear the ice" doesn't ask first, and is then final.
- **Two tabs that save at the same instant can lose a move,** with no warning, even on different puzzles.
- **A move made as the page opens can be dropped,** if the save changes or the page is closed before the restore is over. That's usually about a tenth of a second. If the browser's databases never answer, it's 40 seconds.
- **Going back to a version from before trials loses them.** It shows the marks from before each trial, and drops every trial when it saves.
- **Of two entries for one puzzle, the wrong one may be kept.** The page may then show another puzzle's marks, or count its win.
- **Some damage gets no warning, and no copy is kept.** If an entry's `marks` lose or gain a character, every later mark moves. If the name `marks` or `was_solved` is misspelled, the puzzle opens blank or unsolved.
- **A stray skater in a save can push out true ones,** with no warning. Of two who'd meet, the first in reading order stays, and the other's spot is left blank.
- **An entry whose trial can't be read loses its firm marks and its win too.**
- **Only one damaged text is kept.** A second damaged save replaces the first one's.
- **With no room for a second copy, the damaged text is lost,** and the page doesn't say so. The good entries are saved all the same. That takes over 20,000 marked puzzles.
- **A save with a raw half of an emoji (a lone surrogate) opens, but later moves can't be saved.** The page says so.

Two others cost no work. The page pauses for a moment to make an 8×8 puzzle. And when the browser restarts its graphics, the charts go blank until the next move, and the shore until the next turn.

## What's proved, and what's only tested

The proofs are about the plain functions in site/src/rules, and not the page. That the page asks them the right questions, and shows their answers, is only tested. The numbers here are those of the rules that must always hold.

These are proved:

- **Puzzles.** No puzzle that breaks rule 2 gets past the checks that run as each one is made. For each hour, some wrong seating with the right number of skaters, all apart, fits that hour's signs. A win is just a seating that fits every clue, and it meets every sign.
- **Marks.** Rules 3 to 6 hold, and the disk turns clockwise. A mark is refused only for a meeting or a lock, a refusal changes nothing, and a dot is just where a skater would be refused. Notes change no dot or sign.
- **Signs.** A legible sign counts the answer's skaters, and is met or broken just as described. It picks just the marks described, all on open spots, which is the first half of rule 7.
- **Hints.** There's a hint whenever a mark is wrong, and it takes a wrong one off. Any other hint puts right marks on open spots.
- **Trials.** A trial starts just when a skater or a cross is supposed on an open spot. No mark or turn changes its way back, its firm marks or its supposition, and only a winning mark ends it. Each ending leaves just the marks described, and doesn't turn the disk. The sign that's named is the first broken one, if there is any.
- **The logbook,** which holds the entries, gives back every mark, note and trial that was put in it. It takes a move just when it still holds the marks and the trial that the move was made on. Opening or marking one puzzle keeps every other's marks and win, and a solved puzzle stays solved.
- **Reading entries.** A logbook keeps at most one entry for each puzzle, chosen as described from those that were found readable, and a repeat counts as damage. Each spot is read from its own character or left blank, no cross or note is left out, and damage never makes a trial's marks firm.
- **A typed number** is taken just when it makes 1 to 9999 as described, and is read as that number.

The compiler checks that every write to storage goes through state/save.stet. Four things are checked as the page runs: that a mark is inside its rink, that a trial isn't started during another, that a hint is asked for with the puzzle's own rink, and that a sign's marks never hit a lock.

These are only tested:

- **Rule 1,** and that every number gives a puzzle. Scripts compare the puzzles with digests, and page tests check No. 9999 of each rink in the browser.
- **That no guess is needed, and that a hint's words are true.** Every puzzle is solved by hints from blank ice, one of which connects two hours, and every pond by counting. Hints from other right marks, their numbers and places, and that notes don't change them are tried on a sample.
- **Undo, Redo, "Clear the ice" and other tabs,** each of which replaces the marks and the trial together. So is the second half of rule 7, and that a sign makes all of its marks or none. After every event of every page test, an answer on the ice has to be a counted win with no trial left.
- **The rest of a trial,** such as the waiting, that hints are off, and which marks are shown as firm, trial or supposed. Trials are also compared with a separate model.
- **The browser's storage, a save's text and the count of solved puzzles.** So are finding a damaged save's readable entries, the warning, the kept text, and that an unknown symbol costs no skater elsewhere. Saves are tried with many kinds of damage, and with a slip or a cut at every character.
- **Rule 11.** The page tells that a restore is over by asking for a file, whose turn comes after it. Stet doesn't promise that order, so test/opening.mjs and slow/crash.mjs are all that check it.
- **The mouse, the keys, touch and the layout.** Phones are only emulated, so no real phone or phone keyboard has been tried.
- **What's drawn.** Page tests read back the pixels of the ice and the charts, for one game on each rink, and check that the disk covers the right spots. The scenery has only been looked at.

## Working on the code

**No puzzle may change.** Puzzles are made in the page, and saves refer to them only by rink and number, so a change to the generator or the solver can spoil saved games. Run slow/every_puzzle.sh after any such change. If a script reports a new digest, mend the change and not the digest.

    stet test                # runs the tests, which need Chromium
    stet test --scripts      # also checks 26,248 of the puzzles, and drives the built page
    stet prove               # proves the claims
    sh slow/every_puzzle.sh  # checks all 39,996 puzzles
    node slow/crash.mjs      # kills a real browser, and reopens the game
    stet release             # writes the site to site/dist

The page starts in site/src/app.stet, and a file's tests are beside it.

- **site/src/rules** has the game as plain values and functions, with their claims. board.stet has the marks, trial.stet the trials, and generator.stet, solver.stet and hint.stet make and explain puzzles. logbook.stet keeps the entries, entry.stet spells one as text, and rescue.stet reads a save that may be damaged.
- **site/src/state** has the vars and the input. A tap goes from pointer.stet to game.stet, by way of sign.stet if it's on a sign, and ends in save.stet.
- **site/src/draw** paints the canvases, and **site/src/views** has the markup.
- **site/src/helpers** has the steps, saves and colors that the tests share. They work out positions and colors for themselves. Keep them, the tests' models and the spec functions separate from the code that they check, however alike they look.
- **test** and **slow** have the scripts. Those that check the puzzles run checks/every_puzzle.stet, and the rest drive Chromium by the steps in test/browser.

The page uses Stet's look, icons, dialog, toasts, tooltips, shortcuts, extra/gestures and extra/undo. Refusals, hints and trials aren't toasts, since they have to stay in sight while the disk turns. The hours aren't tabs, since all four show at once and the arrow keys belong to the ice. There are no menus, since the rinks fit in one row and a number is typed where it stands.
