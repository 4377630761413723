# The Ice Carousel

A logic puzzle on a frozen lake. A disk has been cut in the ice, and it goes round once a day: dawn, noon, dusk, midnight. Signs on the shore count the skaters in each row and column at each of those hours, but many are smudged out. Find the one seating that fits them all, with nobody ever directly beside anyone else.

- **Tap a spot** to mark a skater, a cross or a pencil note. A right click crosses it out.
- **Drag the disk,** or press Turn, to reach another hour. Four small charts show every hour at once.
- **Tap a sign** to light up its line, and watch the disk carry part of that line away.
- **Hint** gives the next step, and shows which hours' evidence it comes from.

There are four rinks, from 5×5 to 8×8, with 9,999 numbered puzzles each. The pond takes nothing but counting. Marks are kept in the browser. The ? button has the rules and the keys.

It's written in Stet, whose web pages are experimental, and it has been tried only in Chromium. It needs Node 22.15 or later, and its page tests need Chromium.

    stet run --watch    # serves the page
    stet test           # runs the tests
    stet prove          # proves the claims
    stet release        # writes the site to site/dist

## The rules that it keeps

These are proved, in site/src/rules:

- **A turn carries every mark and pencil note, and four quarter turns restore them exactly** (board.stet).
- **Skaters never share a side, in any of the four positions.** That holds for the player's marks as well as for the answer. A skater is refused just when they'd meet another at some hour, and a refusal changes nothing (board.stet, puzzle.stet).
- **The clues need evidence from at least two positions.** For each hour, there's a wrong seating that has the right number of skaters, keeps them apart all day, and fits every sign of that hour (puzzle.stet).
- **Each puzzle has exactly one answer,** and a board counts as solved just when its skaters fit every clue (uniqueness.stet, puzzle.stet).

The last two hold because every puzzle is checked as it's made, and thrown away if it fails. What's proved is that those checks let no bad puzzle through.

These are only tested:

- The generator finds a puzzle that passes. That's tried on a sample of the numbers, and not on all of them.
- The disk covers the spots that it should, and turns clockwise.
- Hints are right, point out mistakes first, and reach the answer with no guessing.
- Every number and place in a hint is what a player finds by counting on the ice, at the hour that it's said of.
- Saving, undo, two tabs at once, and the mouse, touch and keys.
- What's drawn. Page tests read the pond's skaters, crosses, notes, signs, hints and charts back from the canvas's pixels. The larger rinks' pictures, the charts' numerals and the scenery have only been looked at.

## How hints count

- "At noon, 3 of its spots (A3, C3 and E3) would be beside a skater" counts each spot of the line that shares a side with a seated skater at that hour, once. It counts even if it has a cross or a pencil note, or is ruled out in another way too, so a hint's numbers can overlap. The places are those of the hour named, from the top row down and then from left to right.
- For the whole rink, that sentence has the number alone. No hint shows that form today, since the sentence is only said of an hour at which the count isn't known, and the total is known at all four.
- "Would stand beside 2 of them, at dawn and midnight" counts the open spots over those hours together, each once.

## Choices where the brief is silent

- The number of skaters is given, and counts as known at every hour.
- A skater who would meet another is refused, with the hour and the places. Spots that a skater rules out shrink to dots by themselves.
- A sign turns red when it has too many skaters, or too little room left.
- Pencil notes may go on any spot that has no skater or cross, and no sign or hint takes notice of them.
- Turning isn't a move, so Undo leaves the disk where it is. A puzzle opens at dawn.
- A solved puzzle takes no more marks until a move is undone or the ice is cleared, and it stays counted as solved.
- Puzzles are made in the page, which pauses for a moment on the 8×8 rink. Saves refer to them by number, so a change to the generator or the solver can spoil saved games. A test pins the first puzzle of each rink.

## The code

In site/src, `rules/` has the puzzle as plain values and functions, `state/` has the vars and the input, `draw/` paints the canvases, and `views/` has the markup.

It uses Stet's look, icons, dialog, tooltips, shortcuts, extra/gestures and extra/undo. It leaves out three parts that might have fitted:

- toasts, since a refusal or a hint has to stay in sight while the player turns the disk to look at it;
- tabs, since all four hours show at once, and the arrow keys belong to the ice;
- menus, since the four rinks fit in one row of buttons.
