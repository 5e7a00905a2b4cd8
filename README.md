# Two Trays at Once

A packing puzzle for people who like to pat their head while rubbing their belly. Each piece on the left is tied to a differently shaped partner on the right, which may mirror it, swap across for down, tumble, or swing round its tray. Fill both trays at once.

Drag either half of a pair from the shelf, and tap it to turn it. It drops in when both halves fit, and goes back to the shelf if you drag it away. Each pair's card fills in as you discover its tie. With the keys, A to F pick a pair up, the arrows move it, R turns it and Enter sets it down. Keys go by the letter that they type, so a Russian layout, for one, has no A to F.

There's a course of twelve puzzles, a daily puzzle, random ones in three sizes, and a maker for your own. Each puzzle has an address that you can share. Progress is kept in the browser. Tabs that have the same puzzle open share one game, and when one changes the trays, the others drop their held pair and their Undo.

    stet run --watch    # serves it on this computer
    stet test --scripts # needs Node 22.15 or later, Chromium and Python 3
    stet prove
    stet release        # writes the site to site/dist

It's written in Stet, whose pages are experimental. It has been tried only in Chromium.

## How it behaves

- Exchanging two pieces of the same shape counts as another way to pack a tray, since they have different partners.
- Undo doesn't outlast a reload or a visit to another puzzle, and Start over asks nothing.
- One hint rules out a star that hasn't yet been won, for good, since it gives away part of the only answer. A hint that's still waiting to be saved doesn't count in other tabs.
- If a puzzle's saved record can't be read, only that puzzle starts afresh, even if the damage stops the text being JSON. If none can be read, they all do. The page says "Some saved progress couldn't be read" in its title's place until a move has been saved, and the damaged text is then kept under `two-trays-progress.unread`, with a number after it if that's taken. A tab that had read a record before it was damaged goes on with its own copy. If damage gives two records the same name, the one whose trays fit that puzzle is kept, or else the one with the better medal.
- Text is damaged if no version of the page would have saved it, as when a field is misspelled or missing. Every record that's whole, with its name, is kept, and one that has only lost a field keeps the rest. Damage that only changes a puzzle's name, or one value to another that's allowed, may go unnoticed, and can move or lose that puzzle's medal. So may the clean removal of a record, or of the fields that earlier versions didn't save.
- If storage refuses a save, the page says so, and the game goes on. Once there's room, that tab's next move saves all that it had waiting, even if it only picks a pair up, and keeps what other tabs saved meanwhile. If both played one puzzle, it gets the better medal, both tabs' notes, and the trays that were waiting. What's waiting is lost if the tab is closed or reloaded first.
- Every pin has a pointer that turns with its half, so two different turns never look alike. It points up on the cards, and on a half that's turned as its card shows it. The letter stays upright.
- A held pair can hang over its tray, and off the window's edge. It passes under the advice, the gauges, the cards and the buttons, unless it's being dragged.
- On a phone on its side, at 740 by 360, the whole game shows with no scrolling, and tray squares are at least 20 pixels apart.
- In any window from 320 pixels wide, every button is whole, and nothing scrolls sideways. A short window may scroll down. The notice that a save was refused can lie over a button until it's dismissed.
- Tapping a button under the shelf never scrolls the page. Picking a pair up does, if that's needed to show the trays. A card can grow by a line when it comes to sum up its tie, which in a window that scrolls moves the buttons down by that much.
- A note sounds as its step is made, or never. A browser allows no sound until there has been a click, a tap or a key press, so a first drag by touch is silent. So is any move that's made while the browser is still starting its sound. A tune that's interrupted isn't finished later.
- The help explains the notes for tumbling and swinging, but not which pairs have those ties.

### Making a puzzle

"Make a puzzle", in Puzzles, opens two blank grids of 3 to 6 squares a side, at first 4. The painted squares become the trays, and the painting is the answer. Each pair also needs a pin on its piece, and one of the 23 ties. After every change the advice says that the draft is ready, or explains the first of these checks that fails, and names and marks the first pair at fault:

1. There are at least two pairs, which is to say that two colours have been used.
2. Up to the last colour used, every half has 3 to 6 squares, joined edge to edge.
3. No piece has its partner's shape, even turned or flipped.
4. Each tray is in one part, and their shapes differ, even turned or flipped.
5. Every pair has a pin and a tie. Both pins are on their own halves, with no square more than two across or down from them.
6. There's just one answer. A different pin or pointer makes another, and "Show another" displays one. No one pair is blamed for this.

- A pin goes when its square changes colour, and its pair keeps its tie. A pin that's moved keeps its pointer.
- A pair has a tie once both its steps and its turns are chosen. The partner's pin then shows where the tie puts it, even off the partner.
- A tray that packs only one way by itself is allowed, and a ready draft's advice names it.
- "Tie them for me" needs checks 1 to 4 to pass. It chooses every pin and tie afresh, at random, and leaves the paint alone. So it can give the ones that the draft already has, if the painting allows only a few. Within two seconds the draft is ready, or else it's unchanged, and the advice names a pair that no tie can join, or says that nothing was found.
- Undo takes back one change: a whole stroke, a pin, a turn, a choice of steps or turns, "Tie them for me", Clear, or a change of size, which drops what no longer fits. Clear keeps the size.
- The draft is saved by itself, under `two-trays-draft`, and outlasts a reload, though its Undo doesn't. If it can't be read, the maker is blank, and no progress is lost. Tabs share one draft, and when one changes it, the others drop their Undo. Opening a link never touches it.
- With Pin chosen, a tap on a piece puts its pin there, and a tap on the pin turns it. Either one also chooses that pair, whose steps and turns are below the colours.
- While another answer is showing, a tap on the grids only brings the draft back.
- Making works by touch at 375 by 720 and 740 by 360 with no scrolling, and by keys alone. A to F choose a colour, X the eraser and P the pin. The arrows move a cursor, Enter or Space uses the tool, Shift with the arrows paints a stroke, and R turns the pointer. Tab reaches the rest.

### Homemade puzzles

- "Finish", for a ready draft only, gives a link that holds the whole puzzle, with its title, in at most 150 letters, digits and hyphens. The same size, paint, pins, ties and title always give the same link. It hides the answer from a glance, and not from someone who decodes it.
- A link that can't be read, or that fails a check, is treated like any other bad link.
- It opens under its title, or else as "A homemade puzzle", and Next puzzle deals a tricky one.
- Puzzles lists each one that was finished or played in this browser. It counts as played once a move has been saved, and not when its link is only opened. It can't be taken off the list, and the same painting with other ties is another puzzle.
- A finished puzzle can't be opened in the maker. Once its draft has gone, changing it means painting it again.
- Finish rules out that puzzle's star in this browser, unless it's already won. Solving it from then on, with hints or without, earns the tick "Solved by its maker". That's kept in the puzzle's record. If the record can't be read, the puzzle leaves Puzzles, with its title, and its maker can then win its star.

### Titles

- The dialog that Finish opens has a Title box, which starts with the title that Puzzles shows for that puzzle, or else empty. The link and the list in Puzzles follow it as it's typed. With no title, the link is the same as it was before there were titles.
- A title is one line of up to 24 Unicode code points. Spaces at either end are dropped, and one of nothing but spaces or invisible characters is no title. Invisible means those that Unicode marks as ignorable, so one that only looks blank, such as the empty Braille pattern, is a title.
- The box turns a tab or a line break into a space, and leaves out other control characters and the marks that change the direction of text. It takes everything else.
- What doesn't fit in the box is cut from the end of what was just typed or pasted, which is to say from just before the caret. A word that an input method is still composing is cut once it's done, and if the caret has been moved back into that word, the cut can take what was there before. After the box has refused a character, Ctrl+Z in it doesn't undo the typing.
- A link whose title is cut short, can't be read, or isn't one that the box could give is a bad link.
- A title is shown as plain text, with its spaces as they were typed, and ends in an ellipsis where there isn't room. The heading always goes by the link that was opened.
- A title doesn't make it another puzzle. Under any title or none, it has the same trays, notes, hints, medal and maker, and is listed once.
- Puzzles lists it by the title that it was last given in the box or played under, so a move in a tab that has an older link open brings the older title back. Only opening a link changes nothing, and playing one with no title leaves the title that's listed. Emptying the box takes it away.
- A saved title that can't be read counts as none, and the rest of its record stands.

## The rules it keeps

**Proved,** as long as the page doesn't crash or hang, which is only tested.

The proofs cover the rules in the files that are named. That the page uses the right rule, draws its answer, and saves it in the browser and reads it back is only tested. So is working out which squares a half covers (`Kit.cells`), and which saved record belongs to which puzzle.

Ties (ties.stet, discovery.stet, game.stet):

- A partner's position and turn follow from its piece's, whatever path was taken. The piece's follow from the partner's too, so it's the same tie from either end.
- When a piece takes a step, its partner takes one step. When it makes a quarter turn, so does its partner. There's always a move that the partner won't copy.
- The words that sum up a tie are true of every step and turn, and a card's notes give just the steps and turns that the partner makes.
- Steering a pair notes just the motions that its left half was put through, whichever half is held. Picking it up notes nothing.

Playing (kit.stet, board.stet, together.stet, game.stet, hints.stet, grid.stet):

- A pair can be set down just when both halves are inside their trays and on no other pair. If it's refused, nothing changes. Nothing that's down ever overlaps or sticks out.
- Both trays become full at the same moment, which is when no pair is left on the shelf.
- The half that you're moving goes where you send it, as far as the grid allows, and the trays don't change meanwhile. A held half has squares to cross out just when it doesn't fit.
- Taking another pair sets the held one down if it fits, and otherwise shelves it.
- Undo puts a held pair back. If none is held, it takes back the last change to the trays, passing over moves that changed nothing. That's proved for one Undo, straight after setting down, shelving or starting over. It never lowers the count of hints.
- A hint takes out one pair that's in the wrong place. If there's none, it sets one down in its right place. So enough hints always reach the answer.
- A hint never costs you a pair that you had set down in its right place, even if you've lifted it since. Any other held pair is first set down or shelved. Every hint is counted, up to 2^56.
- Coming back to a puzzle, or catching up with another tab, restores the trays from any record that play could have left. No record can set down a pair that doesn't fit. If another tab has changed the trays, there's nothing left to undo.
- The angle that a half is drawn at changes by the shorter way round.

Medals and records (progress.stet). A record is what's kept for one puzzle. These rules hold for the records that the page has read.

- Solving a puzzle earns a medal, and no other move does.
- The medal is a star just when no hint was taken first, in this game or in its record, and the record doesn't say that the puzzle was made here. If it does say so, the medal is the maker's tick, unless the star was already won.
- Putting a move in a puzzle's record never lowers its medal, forgets a card's note, or touches another puzzle's record.
- A title that's put in a record reads back from it, and changes nothing else in any record.
- When a tab takes in records that were rescued from damaged text, or saved by others while it couldn't save, each is kept, and no other is touched. If it has its own copy of one, the result has the better medal, the larger count of hints, and the notes of both. It has the stored trays and title, unless the tab's own are waiting to be saved. Noticing damage, finding those records and knowing what's waiting are only tested.

Making a puzzle (draft.stet, checks.stet, homemade.stet, solver.stet, uniqueness.stet, tying.stet):

- Painting changes just that square, and a change of size drops just what no longer fits. A pin is always on its own piece, and paint or a change of size removes it just when its square changes colour.
- Whatever its link, a homemade puzzle passes all six checks, so no other way of setting every pair down fills both trays. Checks 2 to 4 rest on telling whether shapes differ or are in one part, which is only tested.
- A draft that passes the first five checks is never said to fail one of them. That a draft with just one answer is never refused by check 6 is only tested.
- A homemade puzzle's trays are the painted squares, and its answer puts each half on its own paint, with the pin, pointer and tie that were chosen.
- If "Tie them for me" succeeds, the draft is ready, with the same size and paint.

Links and titles (link.stet, homemade.stet, titles.stet):

- The code in a finished puzzle's link opens that same puzzle, with just the title that it was given, if any. No other code gives that puzzle and title. It's at most 150 letters, digits and hyphens, and having no title adds nothing to it.
- Whatever its link, a title is one that the box could give. It has 1 to 24 code points, with no control character, line break or override of direction, and no space at either end.
- The box keeps at most 24 code points. If it allows them all, it keeps them as they are, and cuts any excess from just before the caret. That this cuts only what was just typed isn't proved, and can fail with an input method.
- The title is what's in the box, without the spaces at its ends. There's none just when the box has nothing but spaces and characters that Unicode marks as ignorable.

Sound (sound.stet):

- The page plays a note only when it has just seen that the browser's sound is running. That it does play them, and cuts off a tune that's interrupted, is only tested.

**Checked each time a puzzle is made,** with a proof that there's no way round the check (puzzle.stet):

- The puzzle comes with a placement that fills both trays, and the trays lie on their grid.
- The trays have different shapes, and so do each piece and its partner, even if they're turned or flipped.
- Each piece and each partner is all in one part.

Telling whether shapes differ, and whether one is in one part, is only tested, mainly by counting the shapes of up to five squares.

**Only tested:**

- A name deals the puzzle that it always has. Every lesson, the days of 2027 and a hundred random puzzles of each size are pinned. (deals.tests)
- The dealer finds a puzzle for every lesson, and for a sample of days and random ones.
- A dealt puzzle has just one answer, though each tray by itself can be packed in more than one way. The dealer checks that for each puzzle with the solver, but no claim covers the dealer. Brute force confirms it for every lesson, and for a sample of days and random ones. (fairness.tests)
- Undoing a hint or several steps, the gauges' counts, which pair is on a square, and saving as JSON, against a plain model of the game. (model.tests)
- Apart from Undo, moves that are shared among several tabs come to the same as they do in one. That rests on each tab catching up before it moves, since saving replaces the trays. (tabs.tests)
- Damage to one puzzle's record never costs another its medal, trays or notes. Finding the records that can still be read is tested with random damage, with every cut, and with a dozen changes to each character. The exception is a record that is given another's name, and fits that puzzle too. (damage.tests, rescue.tests)
- Damage outside the records costs none of them. Damage to any field is noticed, and its text is kept aside. What earlier versions saved isn't taken for damage. (damage.tests, rescue.tests)
- After refused saves, a move with room saves every medal that its tab has won, and undoes nothing that other tabs saved for other puzzles. (waiting.tests)
- Hints finish the puzzle from any record that can be read, whatever its count. (hints.tests)
- Both halves and their pointers are drawn where the rules have them, and each card shows its own tie, for all 23 ties, dragged by either half. (pairs.tests)
- A dragged pair's card notes only the steps that the pair was seen to take. (gestures.tests)
- The advice, the gauges, the cards and the buttons take the pointer wherever a held pair crosses them, as it goes round its tray in windows of several sizes. That they can be read was checked by eye. (stage.tests)
- Every button is whole in the game, the maker and the dialogs, at 25 widths from 320 to 1,280. That's with the fonts of the machine that runs the tests. (narrow.tests)
- No button under the shelf scrolls the page, in short windows of several sizes, and Copy moves nothing. (scrolling.tests)
- At 740 by 360, six pairs and all of their notes fit the window, for all 23 ties. (sideways.tests)
- Which fault a draft's advice gives first, and which pair and tray it names. What "Show another" displays really is another answer. (homemade.tests, tying.tests, maker.tests)
- "Tie them for me" finds ties, varies them, and names a pair that none can join. Its search is random, so it could miss ties that exist. It stops after a second. That, and the time to open a link, were measured by hand: with the processor slowed six times, the slowest tried took 0.8 and 0.3 seconds. (tying.tests)
- The sample's link stays as it was first written, and a ready draft's link opens without a panic. (link.tests)
- The maker's strokes, keys and Undo, its saved draft, its tabs, its fit on phones, Finish, and the list in Puzzles. (strokes.tests, cursor.tests, maker.tests, phones.tests, finished.tests, sharing.tests)
- The Title box and its caret, which title Puzzles lists, and that a puzzle is one game with one medal under any title. A record is rescued with its title, and a title fits on phones. How a title is written in a link stays as it was first released. Composing with an input method, and the ellipsis, were only tried by hand. (titling.tests, sharing.tests, rescue.tests, phones.tests, link.tests)
- The rest of the page: the keys, the mouse and touch, interrupted drags, the advice, addresses and saving.

Which notes a step plays is tested, and so is when they sound, in the built site (test/sound.py). Nobody has listened to them. The animations aren't tested.

## Finding your way round site/src

| Part | Files |
|-|-|
| Rules | grid, ties, kit, puzzle, board, together, game, hints, discovery, progress, rescue |
| Dealing puzzles | trays, course, catalog, dealer, solver, uniqueness |
| Homemade puzzles | draft, checks, homemade, tying, titles, link |
| Geometry, words and notes | layout, outline, paints, advice, tunes |
| State and input | play, commands, gestures, navigation, sound |
| Views | app, stage, pairs, piece, shelf, notes, controls, mascot, confetti, picker, help |
| The maker's state and input | making, strokes, cursor |
| The maker's views | maker, easel, palette, finished |

Puzzles are dealt from their names. So a change to the dealer, the trays or the course can change which puzzle a link opens, and deals.tests is there to stop that. A homemade puzzle's name is the puzzle itself, so its links depend on link.stet, and on the order of the ties' tables.

## Stet's parts

The page uses the starter's look, icons, extra/undo, and the dialog, shortcuts, toasts and tooltips widgets. It leaves out extra/sortable, which puts lists in order. Its dragging helper makes a finger rest before it lifts anything, and reports no taps. Here a piece has to move at once, and a tap turns it. The message about damaged progress isn't a toast, since it has to stay until a move is saved, and a toast would lie over the buttons. A tie is chosen with the browser's own selects, since the menus widget's is for options that need markup.
