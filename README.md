# Two Trays at Once

A packing puzzle for people who like to pat their head while rubbing their belly. Each piece on the left is tied to a differently shaped partner on the right, which may mirror it, swap across for down, tumble, or swing round its tray. Fill both trays at once.

Drag either half of a pair from the shelf, and tap it to turn it. It drops in when both halves fit, and goes back to the shelf if you drag it away. Each pair's card fills in as you discover its tie. With the keys, A to F pick a pair up, the arrows move it, R turns it and Enter sets it down.

There's a course of twelve puzzles, a daily puzzle, and random ones in three sizes. Each has an address that you can share. Progress is kept in the browser, and if two tabs play the same puzzle, the last move decides which trays are kept.

    stet run --watch    # serves it on this computer
    stet test           # needs Node 22.15 or later, and Chromium
    stet prove
    stet release        # writes the site to site/dist

It's written in Stet, whose pages are experimental. It has been tried only in Chromium.

## The rules it keeps

**Proved,** for calls that return:

- Nothing that's set down overlaps another piece or sticks out of its tray, on either side. A pair that's refused changes nothing. That a pair which fits is accepted is only tested. (board.stet)
- One tray is full just when the other is, which is when no pair is left on the shelf. (together.stet)
- A partner's position and turn follow from its piece's, and the piece's follow from the partner's, so it's the same tie from either end. The path can't matter, since a tie is given only the pose, and a partner's pose is never stored. (ties.stet)
- A partner takes one step for each step and a quarter turn for each quarter turn, and there's always a move that it won't copy. Which way each tie goes is only tested. (ties.stet)
- A hint never moves a pair that's set down where the puzzle's answer has it. (hints.stet)
- Adding a game to the saved progress never lowers a medal. (progress.stet)

**Checked each time a puzzle is made,** with a proof that there's no way round the check (puzzle.stet). The checks themselves are only tested.

- The puzzle comes with a placement that fills both trays.
- The trays have different shapes, and so do each piece and its partner, even if they're turned or flipped.

**Only tested:**

- The dealer finds a puzzle for every lesson, and for a sample of days and random ones.
- A puzzle has just one answer, though each tray by itself can be packed in more than one way.
- The page: what the trays, gauges and cards show, the keys, the mouse and touch, interrupted drags, undo, addresses and saving.

Which notes a step plays is tested, but nobody has listened to them. The animations aren't tested.

## Finding your way round site/src

| Part | Files |
|-|-|
| Rules | grid, ties, kit, puzzle, board, together, game, hints, discovery, progress |
| Making puzzles | trays, course, catalog, dealer, solver |
| Geometry, words and notes | layout, outline, paints, advice, tunes |
| State and input | play, commands, gestures, navigation, sound |
| Views | app, stage, pairs, piece, shelf, notes, controls, mascot, confetti, picker, help |

Puzzles are dealt from their names. So a change to the dealer, the trays or the course changes which puzzle a link opens.

## Stet's parts

The page uses the starter's look, icons, extra/undo, and the dialog, shortcuts, toasts and tooltips widgets. It leaves out extra/sortable, which puts lists in order. Its dragging helper makes a finger rest before it lifts anything, and reports no taps. Here a piece has to move at once, and a tap turns it.
