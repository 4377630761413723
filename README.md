# The Ice Carousel

A logic puzzle on a frozen lake. A disk has been cut in the ice, and it goes round once a day: dawn, noon, dusk, midnight. Signs on the shore count the skaters in each row and column at each of those hours, but many are smudged out. Find the one seating that fits them all, with nobody ever directly beside anyone else.

- **Tap a spot** to mark a skater, a cross or a pencil note. A right click crosses it out.
- **Drag the disk,** or press Turn, to reach another hour. Four small charts show every hour at once.
- **Tap a sign** to light up its line, and watch the disk carry part of that line away. Unless the pencil is in hand, a met sign crosses out the rest of its line, and a sign that needs all of its open spots seats a skater on each. The keys for the cursor's row and column are Shift+← and Shift+↑.
- **Tap the puzzle's number** to type another, and confirm it with Enter or Go.
- **Hint** gives the next step, and shows which hours' evidence it comes from.
- **Suppose** starts a trial with your next skater or cross. Follow it, and then choose Keep, Go back or Rule it out. The keys are U, K, B and O.

There are four rinks, from 5×5 to 8×8, with 9,999 numbered puzzles each. The pond takes nothing but counting. Marks are kept in the browser. The ? button has the rules and the keys.

It's written in Stet, whose web pages are experimental, and it has been tried only in Chromium. It needs Node 22.15 or later, and its page tests need Chromium.

    stet run --watch         # serves the page
    stet test                # runs the tests
    stet test --scripts      # also checks 26,248 of the puzzles, and drives the built page
    sh slow/every_puzzle.sh  # makes and checks all 39,996 puzzles, which the gate doesn't
    node slow/crash.mjs      # kills a real browser and reopens the game, which it doesn't either
    stet prove               # proves the claims
    stet release             # writes the site to site/dist

## What the owner has settled

- **A damaged entry in a save never costs another puzzle's marks or win.** Every entry that can be read is kept, unless its puzzle has another, and one that can't is left out whole, even if only its trial is unreadable. Whenever the page opens on a save that's unreadable, in part or altogether, it says so in a sentence that can be dismissed and doesn't stop play. Once a later move has been saved, the sentence doesn't come back. The original text is kept under `logbook.unread`. All this goes for an earlier version's save too.
- **A second entry for a puzzle never costs its win, counts it twice or passes without a warning.** The first that's marked as solved is kept, or else the first. Such a save is damaged, so it gets that sentence, and its text is kept.
- **Nothing that's done while the page opens costs work that it would have restored.** The game can be played at once, but nothing is saved until whatever a crash took has come back. If the save has changed by then, all the early moves are dropped, and otherwise they're saved. It still plays when storage is blocked.
- **Every button can be reached by touch, whichever way a phone is held.** A swipe up or down that begins on the woods scrolls the page, and marks nothing. Dragging the disk turns it without scrolling. A tap changes only what a click would.
- **With the pencil in hand, choosing a spot or a sign never makes or removes a skater or a cross.** A sign is then only lit and reported on. With Skater or Cross in hand, a met sign crosses out its line's open spots, over any notes on them.
- **With Skater or Cross in hand, a sign that needs exactly as many more skaters as its line has open spots seats them all,** over any notes. That's one move, and the sign is then lit and reported as met, unless the move wins. In a trial they're trial marks. While Suppose is waiting they're firm, and call the waiting off.
- **A sign whose skaters would meet seats nobody,** and makes no move. It lights up and says "Too close", with the hour and the two places. It isn't broken, so it doesn't turn red and a trial doesn't name it.
- **These always hold of a sign.** Choosing it never changes a skater or a cross that's already on the ice. While all the player's marks are right, it never makes a wrong one. One Undo takes back all that it did, and brings back any notes that it covered.
- **A puzzle's number can be typed.** That opens it on the current rink, just as stepping to it would. Only digits that make 1 to 9999 are taken, with any leading zeros and surrounding spaces. Anything else is refused with a sentence that gives the range. A refusal, Escape and the open puzzle's own number all change nothing, so the hour and Undo stay. While the player types, no key acts on the ice.
- **However a puzzle is reached, it's the same puzzle,** with the marks that were left on it.
- **Undo is forgotten** at a reload or a change of puzzle, and "Clear the ice" doesn't ask first.
- **A sign turns red by counting alone.** Seeing that its spots are too close together is the player's work.
- **A hint about the whole rink needs no "would be beside a skater" sentence.** A hint's numbers may overlap, and "would stand beside 2 of them, at dawn and midnight" is a total over those hours.
- **A right click, the S and X keys and "Mark it" each name their own mark,** so they make it even with the pencil in hand.
- **Choosing a lit sign again puts it out.** But if it was lit with the pencil and another tool is now in hand, it first makes any crosses or skaters that it has to make.
- **An unknown symbol among an entry's marks leaves just that spot blank,** with no warning. That goes for any one character, such as ?, × or 😀, and for a skater who'd meet another.
- **The charts** dim a sign that's met and has no open spot left. A solved puzzle's show no open spots, and their numerals are enlarged on a phone, where the fjord's are large enough.
- **A right click on a sign chooses it as a tap does,** so it can seat skaters too. A sign that's chosen as a turn begins is the new hour's, even if the old one is still drawn.
- **The cursor follows the mouse, and not a scroll.** The letter keys need a Latin layout, and two puzzles may have the same answer.

## Limits

Each of these can cost a player's work:

- **Two entries for one puzzle.** The page can't know which is true, so it may keep the wrong one's marks, or count a win that was another puzzle's. The other entry is then only in the text under `logbook.unread`.
- **Some damage gets no warning, and no copy is kept.** If an entry's `marks` lose or gain a character, every later mark moves. If the name `marks` or `was_solved` is misspelled, the puzzle opens blank or unsolved.
- **A stray skater in a save can push out true ones,** with no warning. Of two who'd meet, the first in reading order stays.
- **An entry whose trial can't be read loses its firm marks and its win too,** though that's reported.
- **Only one damaged text is kept.** A second damaged save replaces the first one's.
- **With no room for a second copy, the damaged text is lost,** and the page doesn't say so. The good entries are saved all the same. That takes over 20,000 marked puzzles.
- **Two tabs that save at the same instant can lose a move,** with no warning, even on different puzzles.
- **Going back to a version from before trials loses them.** It shows the marks from before each trial, and drops every trial when it saves.
- **Undo is forgotten at a reload or a change of puzzle,** so "Clear the ice", which doesn't ask first, is then final.
- **A move made as the page opens can be dropped,** if the save changes or the page is closed before the restore is over. That's usually about a tenth of a second. If the browser's databases never answer, it's 40 seconds.

This one costs none:

- **When the browser restarts its graphics, the charts and the shore go blank.** A move brings back the charts, and a turn brings back the shore.

## Trials

These always hold:

- Whatever is done in a trial, through any turns and reloads, "Go back" restores every mark and note exactly.
- No firm mark changes while a trial is on, and a trial mark becomes firm only by "Keep" or a win.
- Skaters never share a side at any hour, however a trial starts or ends.

The owner's other rules:

- **Starting.** Suppose is off during a trial and on a solved puzzle. Pressing it with the pencil in hand picks up Skater. Once it's pressed, the page waits for a skater or a cross on an open spot, by tap, right click or key. That's the *supposition*. A refused skater leaves it waiting. A second press, Escape, leaving the puzzle or any other move calls it off. "Mark it" is such a move, and its marks are firm.
- **During a trial,** new skaters and crosses are *trial marks*, and earlier ones are *firm*. Both count alike. Firm marks and the supposition are locked, and trying to change one says why. The three kinds differ in shape, on the ice and in the charts, and in the cursor's description.
- **The page names the supposition,** at its place for the hour shown, and the first broken sign: from dawn to midnight, then rows from the top, then columns from the left. Hints are off, and nothing else reveals whether the supposition is right.
- **Ending.** "Keep" makes the trial marks firm. "Go back" restores the ice to just before the supposition. "Rule it out" goes back, and puts the opposite mark firmly on the supposed spot. None turns the disk. A win keeps the trial, and "Clear the ice" ends it.
- **Undo.** The supposition is one move, and so is each ending. Undoing the supposition ends the trial, and undoing an ending, a win or a clearing brings it back.
- **Saving.** A trial belongs to its puzzle, and is saved and shared between tabs as marks are. One that has the whole answer opens as a win: it's kept, and the puzzle is counted. One that can't be read is damage, is reported as such, and is never read as firm marks.
- It all works by keys alone and by touch alone. On a 390 by 800 phone, the whole ice and the three endings show together.

## The rules that it keeps

A skater or a cross is *right* if it agrees with the answer. A spot is *open* if it has neither, and a skater there would meet nobody.

These are proved, in site/src/rules:

- **A turn carries every mark and pencil note, and four quarter turns restore them exactly.** The disk turns clockwise, and the fixed ice stays put (board.stet, rink.stet).
- **Skaters never share a side, in any of the four positions.** That holds for the answer and for the player's marks, in a trial too. A skater is refused if they'd meet another at some hour, and a refusal changes nothing (board.stet, puzzle.stet).
- **The clues need evidence from at least two positions.** For each hour, there's a wrong seating that has the right number of skaters, keeps them apart all day, and fits every sign of that hour (puzzle.stet).
- **Each puzzle has exactly one answer,** and it counts as solved just when the player's skaters fit every clue (uniqueness.stet, puzzle.stet).
- **A blank spot shrinks to a dot just when a skater there would meet another.** Pencil notes make no difference to that, or to any sign (knowledge.stet).
- **A legible sign counts the answer's skaters in its line at its hour.** It's met just when the player has that many there. It's broken just when they have more, or too few open spots are left. A win meets every sign (sign.stet, clue.stet).
- **Right marks never lead the player astray.** As long as every skater and cross is right, no sign is broken, no sign makes a wrong mark, and no skater of the answer is refused (sign.stet, tool.stet, hint.stet).
- **A hint's marks are right.** If any skater or cross is wrong, there's a hint, and it takes a wrong one off. Any other hint puts right marks on one or more open spots. That there always is such a hint, and that its words are true, is only tested (hint.stet, solver.stet).
- **The pencil never makes or removes a skater or a cross.** On a sign it changes no note either (tool.stet).
- **A sign marks only the open spots of its line,** so it never changes a skater or a cross. With Skater or Cross in hand, it picks crosses for them just when it's met, and skaters just when it needs them all (tool.stet).
- **"Go back" restores every mark and note exactly,** whatever was marked or turned in the trial. "Rule it out" does the same, and then puts the opposite mark on the supposed spot, which is never refused. "Keep" leaves every mark as it is, and no ending turns the disk (trial.stet).
- **No firm mark changes while a trial is on,** and nor does the supposition. A mark is refused only for that, or because two skaters would meet (trial.stet).
- **Supposing starts a trial just when it puts a skater or a cross on an open spot.** A win ends the trial, and no other mark or turn does (trial.stet).
- **A trial names the first broken sign,** and names none if none is broken (sign.stet).
- **The logbook, which holds each puzzle's saved work, gives back every mark, note and trial that was put in it.** Damage to a trial's marks never makes them firm (logbook.stet).
- **The logbook loses no other work.** Opening or marking one puzzle keeps every other's marks and win, and a solved puzzle stays solved in it. It takes a move just when it still holds the marks and the trial that the move was made on (logbook.stet).
- **No character among an entry's marks moves another's mark.** Each spot is read from its own, or left blank, and no cross or note is left out. That an unknown character costs no skater elsewhere is only tested (logbook.stet).
- **A logbook has at most one entry for each puzzle,** as it's read from a save and after any change. Of a puzzle's readable entries it keeps the first that's solved, or else the first, so no win among them is lost. A save that repeats a puzzle counts as damaged. Finding the readable entries is only tested (logbook.stet).
- **A typed number is taken just when it's all digits and makes 1 to 9999,** apart from any spaces round it. It's read as that number (logbook.stet).

Where those proofs stop:

- They're about the rules, and not the page. That the page asks the rules the right questions, and shows their answers, is only tested.
- They don't cover writing the logbook to the browser's storage, reading it back, the warning, or the count of solved puzzles.
- They don't cover Undo, Redo, "Clear the ice" or another tab's save, each of which replaces the marks and the trial together. Those are only tested, and so is that the page looks for a win after every move and in whatever it takes from a save. That an answer on the ice is counted, with no trial left, is tested after every event of every page test.
- Which marks a sign picks is proved. That the page makes all of them or none, in one move that one Undo takes back along with the notes, is only tested.
- A sign goes by counting alone. It isn't broken when its open spots are enough in number, but too close together to use.
- That a puzzle has one answer and needs two positions is checked as each one is made, and it's thrown away if it fails. What's proved is that those checks let no bad puzzle through.
- Three things are checked as the page runs: that a mark is inside its rink, that a trial isn't started during another, and that a hint is asked for with the puzzle's own rink.

These are only tested:

- Every number gives a puzzle, and its answer and signs never change. slow/every_puzzle.sh makes all 39,996 as native code, and compares each rink's with a digest. At every change, test/most_puzzles.sh does the same for 26,248: every pond and cove, every second lake and every eighth fjord. Page tests check the answer to No. 9999 of each rink in the browser too.
- There's always a next hint, so no guessing is needed. That's tried on every puzzle from blank ice, and on a sample from other right marks. From blank ice, every puzzle has a hint that connects two hours. Every pond takes nothing but counting, and on a sample, pencil notes change no hint.
- Every number and place in a hint's words is what a player finds by counting on the ice, at the hour that it's said of. That's tried on a sample.
- The disk covers the spots that it should.
- A damaged entry costs no other, and the page says so and keeps the text. The reading is tried on drawn saves with nine kinds of damage, and on a slip or a cut at every character of one save. Drawn saves that repeat their puzzles are counted too.
- That a sign's skaters leave it lit and met, or show the win, and what it says when two would meet.
- Waiting for a supposition, that Suppose picks up Skater, that hints are off in a trial, and which marks are shown as firm, trial or supposed. The rules of trials are also compared with a model that uses tracing paper.
- A trial that can't be read is reported. That's tried with sixteen kinds of damage, and a slip at every character of one save.
- A whole trial by keys alone, and by touch alone at 390 by 800, in Chromium's emulation of a phone.
- That swipes scroll and drags don't (test/swiping.mjs), and that they reach every button at three sideways sizes and two upright ones (test/reach.mjs). Pictures of the screen show that a tap looks like a click (test/tapping.mjs). A real phone hasn't been tried.
- A save's text and the browser's storage, undo, two tabs at once, and the mouse, touch and keys.
- That early acts cost no restored work. test/opening.mjs holds the restore back and tries each kind, and tries blocked storage too. slow/crash.mjs kills a real browser. The page tells that the restore is over by asking for a file, whose turn comes after it. Stet doesn't promise that order, so those scripts are all that check it. The compiler does check that every write goes through state/save.stet.
- A typed number opens what stepping to it would, a refusal changes nothing, no key reaches the ice meanwhile, and it fits a phone. A real phone's keyboard hasn't been tried.
- The largest hints fit windows of sixteen sizes, and every canvas stays sharp when the screen changes.
- What's drawn. For one game on each rink, page tests read the pixels of the ice and of the charts: the disk, and at all four hours every skater, cross, note, open spot and dot, and each sign's numeral and color. One hint's rings and bands are read from each rink's ice. So are each row's number and each column's letter, at dawn and at noon. So are two trials on the pond, along with their charts, a solved pond's charts, and the fjord's numerals on a phone. The scenery has only been looked at.

## How hints count

- "At noon, 3 of its spots (A3, C3 and E3) would be beside a skater" counts each spot of the line that shares a side with a seated skater at that hour, once. It counts even if it has a cross or a pencil note, or is ruled out in another way too, so a hint's numbers can overlap. The places are those of the hour named, from the top row down and then from left to right.
- For the whole rink, that sentence has the number alone. No hint shows that form today, since the sentence is only said of an hour at which the count isn't known, and the total is known at all four.
- "Would stand beside 2 of them, at dawn and midnight" counts the open spots over those hours together, each once.

## Choices where the brief is silent

- The number of skaters is given, and counts as known at every hour.
- A skater who would meet another is refused, with the hour and the places. Spots that a skater rules out shrink to dots by themselves.
- A sign turns red when it has too many skaters, or too little room left.
- A sign that says "Too close" goes out when it's chosen again.
- Pencil notes may go on any spot that has no skater or cross, and no sign or hint takes notice of them.
- The snow scrolls the page as the woods do, and the fixed ice and the signs don't. While the page is still gliding after a flick, the browser takes any swipe for more scrolling, even on the disk.
- A refused number stays in its field, to be mended. A number that isn't confirmed is dropped at Cancel, or when the player presses or tabs to anything else.
- Turning isn't a move, so Undo leaves the disk where it is. A puzzle opens at dawn.
- Turning, changing tools, lighting a sign and asking for a hint aren't moves, so they leave the page waiting for a supposition. Undo, Redo, a pencil note, a sign's crosses or skaters, another tab's move on the same puzzle and a reload all call it off.
- Suppose only swaps the pencil for Skater when it starts the waiting, so a press that calls it off leaves the tool alone. The pencil isn't handed back afterward.
- A trial mark stands on a diamond, and the supposition on a star. The pencil never changes a skater or a cross, so on a locked one it says nothing. A locked spot is reported as locked even if a skater there would be too close.
- If the supposition itself wins, there's no trial for Undo to bring back.
- A solved puzzle's charts show its notes as dots, and dim every sign.
- Firm marks that a save hasn't counted as a win are counted as they open too. Like any solved puzzle, it opens with the disk still and nothing to undo.
- A solved puzzle takes no more marks until a move is undone or the ice is cleared, and it stays counted as solved.
- Tabs on the same puzzle share their marks. If a tab has missed another's save, its next move is dropped, and it shows the newer marks.
- A save in the browser's ordinary storage, where earlier versions kept it, is carried over at the first new save. What such a version saves after that isn't seen.
- An entry can't be read if its rink or number is missing or doesn't exist, or a field is of the wrong type. Nor can it if part of its trial is missing, or the trial has an unknown symbol, skaters who meet, a changed firm mark or a supposition that couldn't have been made.
- An entry that gives way to another for its puzzle is left out whole, so the page opens on the last entry that's kept. A save that's damaged while the page is open is reported just before it's saved over.
- A character in a save is one Unicode code point. So a symbol that's built from several, such as a flag, takes a spot for each. One that breaks the JSON, such as a bare quotation mark, makes its entry unreadable.
- A trial is saved beside the marks from before it.
- A save that's cut short, or is otherwise no longer JSON, still gives up the entries that are whole. If a save has none, an earlier version's save stands in, when there is one.
- Puzzles are made in the page, which pauses for a moment on the 8×8 rink. Saves refer to them by number, so a change to the generator or the solver can spoil saved games. Every puzzle is pinned, so run slow/every_puzzle.sh after such a change. If either script reports a new digest, mend the change and not the digest.

## The code

In site/src, `rules/` has the puzzle as plain values and functions, `state/` has the vars and the input, `draw/` paints the canvases, and `views/` has the markup. checks/every_puzzle.stet is the program that test/most_puzzles.sh and slow/every_puzzle.sh build and run. test/browser/ has the steps for the scripts that drive Chromium.

It uses Stet's look, icons, dialog, toasts, tooltips, shortcuts, extra/gestures and extra/undo. It leaves out these parts, which might have fitted:

- toasts for a refusal, a hint or a trial, since those have to stay in sight while the player turns the disk to look at it;
- tabs, since all four hours show at once, and the arrow keys belong to the ice;
- menus, since the four rinks fit in one row of buttons, and a number is typed where it stands, not in a popover below it.
