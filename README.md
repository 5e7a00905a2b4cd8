# Two Trays at Once

Two Trays at Once is a packing puzzle for people who like to pat their head while rubbing their belly. You have two trays to fill. Each piece on the left is tied to a differently shaped partner on the right, which may mirror its moves, swap across for down, tumble, or swing round its tray. You find out each tie by handling the piece, and you win when both trays are full.

The game is a web page with no server. It has a course of twelve lessons, a daily puzzle, random puzzles in three sizes, and a maker for your own. Each puzzle has an address that you can share, and your progress is kept in your browser.

## Running it

You need Stet, and Node 22.15 or later. Run this command in the project's folder, and then open http://127.0.0.1:8080 in a browser.

    stet run --watch

Stet's pages are experimental, and this one has been tried only in Chromium.

## Playing it

Drag either half of a pair from the shelf into its tray, and tap it to turn it. The pair drops in when both halves fit, and goes back to the shelf if you drag it away. Its card fills in as you discover its tie. If you're stuck, press Hint.

You can also play with the keys. A to F pick a pair up, the arrows move it, R turns it, and Enter sets it down. Help lists the other keys.

To try that, solve lesson 1, which is where the page opens on a first visit:

1. Press A, Left, Up, R and Enter. Amber's piece drops into the left tray, and its partner into the right. The gauges read "4 of 7" and "3 of 8", and Amber's card says "Trades left for right, turns the other way."
2. Press B, Left, Down, R and Enter. The gauges read "7 of 7" and "8 of 8", and the page says "Both trays are full!"
3. Click Puzzles. Lesson 1 has a star, since you took no hint.

## What's proved, in brief

It's proved that a partner's place follows from its piece's, that a pair can be set down just when both halves fit, and that both trays become full at the same moment. It's also proved that hints lead to the answer, that recording a move never lowers a medal, that a homemade puzzle has just one answer, and that its link opens that same puzzle.

What the page draws, how it takes keys and touches, and how it saves and recovers progress are only tested. So is the rule that a lesson, a daily puzzle or a random one has just one answer. The rules below say which is which.

    stet prove          # proves the claims
    stet test --scripts # runs the tests, which need Chromium and Python 3
    stet release        # writes the site to site/dist

## The rules, and their limits

A rule is proved only where it's marked so. The proofs cover the files that are named, as long as the page doesn't crash or hang. That it doesn't is only tested, and so is that the page uses the right rule, draws its answer, and saves it and reads it back. So is working out which squares a half covers (`Kit.cells`), which record belongs to which puzzle, and whether shapes differ or are in one part.

### Ties

**Proved** (ties, discovery, game):

- A partner's position and turn follow from its piece's, whatever path was taken. The piece's follow from the partner's too, so it's the same tie from either end.
- When a piece takes a step, its partner takes one step. When it makes a quarter turn, so does its partner. There's always a move that the partner won't copy.
- The words that sum up a tie are true of every step and turn, and a card's notes give just the steps and turns that the partner makes.
- Steering a pair notes just the motions that its left half was put through, whichever half is held. Picking it up notes nothing.

Not proved:

- Every pin has a pointer that turns with its half, so two different turns never look alike. It points up on the cards, and on a half that's turned as its card shows it. The letter stays upright.
- The help explains the notes for tumbling and swinging, but not which pairs have those ties.

### Playing

**Proved** (kit, board, together, game, hints, grid):

- A pair can be set down just when both halves are inside their trays and on no other pair. If it's refused, nothing changes. Nothing that's down ever overlaps or sticks out.
- Both trays become full at the same moment, which is when no pair is left on the shelf.
- The half that you're moving goes where you send it, as far as the grid allows, and the trays don't change meanwhile. A held half has squares to cross out just when it doesn't fit.
- Taking another pair sets the held one down if it fits, and otherwise shelves it.
- Undo puts a held pair back. If none is held, it takes back the last change to the trays, passing over moves that changed nothing. That's proved for one Undo, straight after setting down, shelving or starting over. It never lowers the count of hints.
- A hint takes out one pair that's in the wrong place. If there's none, it sets one down in its right place. So enough hints always reach the answer.
- A hint never costs you a pair that you had set down in its right place, even if you've lifted it since. Any other held pair is first set down or shelved. Every hint is counted, up to 2^56.
- Coming back to a puzzle, or catching up with another tab, restores the trays from any record that play could have left. No record can set down a pair that doesn't fit. If another tab has changed the trays, there's nothing left to undo.
- The angle that a half is drawn at changes by the shorter way round.

Not proved:

- Undo doesn't outlast a reload or a visit to another puzzle, and Start over asks nothing.
- Keys go by the letter that they type, so a Russian layout, for one, has no A to F.
- Tabs that have the same puzzle open share one game. When one changes the trays, the others drop their held pair and their Undo.
- A dealt puzzle has just one answer, though each tray by itself can be packed in more than one way. Exchanging two pieces of the same shape counts as another way, since they have different partners.

Every puzzle is **checked as it's made,** and it's proved that there's no way round the check (puzzle). It comes with a placement that fills both trays, which lie on their grid. Each half is in one part. The trays have different shapes, and so do each piece and its partner, even turned or flipped.

### Stars and saved progress

Each puzzle has one record, with its trays, notes, hints, medal and title, and whether it was finished in this browser's maker.

**Proved,** for the records that the page has read (progress):

- Solving a puzzle earns a medal, and no other move does. It's a star just when no hint was taken first, in this game or in its record, and the record doesn't say that the puzzle was made here. Either rules the star out for good, since it gives away some of the only answer. The maker earns the tick "Solved by its maker" instead, and anyone else a plain tick.
- Recording a move never lowers a medal, so a star that was already won stays. Nor does it forget a card's note, or touch another record. A title that's put in a record reads back from it, and changes nothing else.
- When a tab takes in records that were rescued from damage, or saved by others while it couldn't save, each is kept, and no other is touched. If it has its own copy of one, the result has the better medal, the larger count of hints, and the notes of both. It has the stored trays and title, unless the tab's own are waiting to be saved. Noticing damage, finding those records and knowing what's waiting are only tested.

Not proved:

- Old saves and old links still open, and a name always deals the same puzzle.
- If storage refuses a save, the page says so, and the game goes on. Once there's room, that tab's next move saves all that it had waiting, even if it only picks a pair up, and takes in what other tabs saved meanwhile. Until then its hints don't count in other tabs, and closing or reloading it loses what's waiting.
- Damage costs only what can't be read, even if it stops the text being JSON. Text is damaged if no version of the page would have saved it, as when a field is misspelled or missing.
  - Every record that's whole, with its name, is kept. One that has only lost a field keeps the rest, and a title that can't be read counts as none. A tab that had read a record before it was damaged goes on with its own copy.
  - A puzzle whose record can't be read starts afresh. If it's homemade, it leaves Puzzles, with its title, and its maker can then win its star.
  - If two records have the same name, the one whose trays fit that puzzle is kept, or else the one with the better medal.
  - The page says "Some saved progress couldn't be read" in its title's place until a move has been saved. The damaged text is then kept under `two-trays-progress.unread`, with a number after it if that's taken.
  - Damage that only changes a puzzle's name, or one value to another that's allowed, may go unnoticed, and can move or lose that puzzle's medal. So may the clean removal of a record, or of the fields that earlier versions didn't save.

### Fitting the window

None of this is proved.

- In any window from 320 pixels wide, every button is whole, and nothing scrolls sideways. A short window may scroll down, but at 740 by 360 the whole game shows with no scrolling, and tray squares are at least 20 pixels apart. The maker works by touch with no scrolling at that size, and at 375 by 720.
- Tapping a button under the shelf never scrolls the page. Picking a pair up does, if that's needed to show the trays. A card can grow by a line when it comes to sum up its tie, which in a window that scrolls moves the buttons down by that much.
- A held pair can hang over its tray, and off the window's edge. It passes under the advice, the gauges, the cards and the buttons, unless it's being dragged. The notice that a save was refused can lie over a button until it's dismissed.

### Sound

A note sounds as its step is made, or never. A browser allows no sound until there has been a click, a tap or a key press, so a first drag by touch is silent. So is any move that's made while the browser is still starting its sound. A tune that's interrupted isn't finished later.

**Proved** (sound): the page plays a note only when it has just seen that the browser's sound is running.

### Making a puzzle

"Make a puzzle", in Puzzles, opens two blank grids of 3 to 6 squares a side, at first 4. The painted squares become the trays, and the painting is the answer. Each pair also needs a pin on its piece, and one of the 23 ties. After every change the advice says that the draft is ready, or explains the first of these checks that fails, and names and marks the first pair at fault:

1. There are at least two pairs, which is to say that two colours have been used.
2. Up to the last colour used, every half has 3 to 6 squares, joined edge to edge.
3. No piece has its partner's shape, even turned or flipped.
4. Each tray is in one part, and their shapes differ, even turned or flipped.
5. Every pair has a pin and a tie. Both pins are on their own halves, with no square more than two across or down from them.
6. There's just one answer. A different pin or pointer makes another, and "Show another" displays one. No one pair is blamed for this.

**Proved** (draft, checks, homemade, solver, uniqueness, tying):

- Painting changes just that square, and a change of size drops just what no longer fits. A pin is always on its own piece, and paint or a change of size removes it just when its square changes colour. Its pair keeps its tie.
- Whatever its link, a homemade puzzle passes all six checks, so no other way of setting every pair down fills both trays. Checks 2 to 4 rest on judging shapes, which is only tested.
- A draft that passes the first five checks is never said to fail one of them. That a draft with just one answer is never refused by check 6 is only tested.
- A homemade puzzle's trays are the painted squares, and its answer puts each half on its own paint, with the pin, pointer and tie that were chosen.
- If "Tie them for me" succeeds, the draft is ready, with the same size and paint.

Not proved:

- With Pin chosen, a tap on a piece puts its pin there, and a tap on the pin turns it. Either one also chooses that pair, whose steps and turns are below the colours. A pin that's moved keeps its pointer.
- A pair has a tie once both its steps and its turns are chosen. The partner's pin then shows where the tie puts it, even off the partner.
- A tray that packs only one way by itself is allowed, and a ready draft's advice names it.
- While another answer is showing, a tap on the grids only brings the draft back.
- "Tie them for me" needs checks 1 to 4 to pass. It chooses every pin and tie afresh, at random, so it can give the ones that the draft already has, if the painting allows only a few. Within two seconds the draft is ready, or else it's unchanged, and the advice names a pair that no tie can join, or says that nothing was found.
- Undo takes back one change: a whole stroke, a pin, a turn, a choice of steps or turns, "Tie them for me", Clear, or a change of size. Clear keeps the size.
- The draft is saved by itself, under `two-trays-draft`, and outlasts a reload, though its Undo doesn't. If it can't be read, the maker is blank, and no progress is lost. Tabs share one draft, and when one changes it, the others drop their Undo. Opening a link never touches it.
- Making works by keys alone. A to F choose a colour, X the eraser and P the pin. The arrows move a cursor, Enter or Space uses the tool, Shift with the arrows paints a stroke, and R turns the pointer. Tab reaches the rest.

### Homemade puzzles and their titles

"Finish", for a ready draft only, opens a dialog with a Title box and a link that holds the whole puzzle. The link hides the answer from a glance, and not from someone who decodes it.

**Proved** (link, homemade, titles):

- The code in the link opens that same puzzle, with just the title that it was given, if any. No other code gives that size, paint, pins, ties and title. It's at most 150 letters, digits and hyphens, and having no title adds nothing to it.
- Whatever its link, a title is one that the box could give. It has 1 to 24 Unicode code points, with no control character, line break or override of direction, and no space at either end.
- The box keeps at most 24 code points. If it allows them all, it keeps them as they are, and cuts any excess from just before the caret.
- The title is what's in the box, without the spaces at its ends. There's none just when the box has nothing but spaces and characters that Unicode marks as ignorable. So one that only looks blank, such as the empty Braille pattern, is a title.

Not proved:

- A link is treated like any other bad link if it can't be read, if it fails a check, or if its title is cut short or isn't one that the Title box could give.
- The heading is the title in the link that was opened, or else "A homemade puzzle". A title is shown as plain text, with its spaces as they were typed, and ends in an ellipsis where there isn't room. Next puzzle deals a tricky one.
- Puzzles lists each one that was finished here, or has had a move saved, and it can't be taken off the list. Only opening a link changes nothing.
- It's listed by the title that it was last given in the box or played under, so a move in a tab that has an older link open brings the older title back. Playing a link with no title leaves the title that's listed, and emptying the box takes it away.
- The same painting with other ties is another puzzle, but a title doesn't make one. Under any title or none, it has the same record, and is listed once.
- A finished puzzle can't be opened in the maker. Once its draft has gone, changing it means painting it again.
- The box starts with the title that Puzzles lists, or else empty, and the link and the list follow it as it's typed. It turns a tab or a line break into a space, and leaves out other control characters and the marks that change the direction of text. It takes everything else.
- The box cuts the end of what was just typed or pasted. But a word that an input method is composing is cut once it's done, and if the caret has been moved back into that word, the cut can take what was there before. After the box has refused a character, Ctrl+Z in it doesn't undo the typing.

## How the rest is tested

| Tests | What they try |
|-|-|
| deals, link | They pin every lesson, the days of 2027, a hundred random puzzles of each size, a homemade link and a title's code. A ready draft's link opens without a panic. |
| catalog, fairness | The dealer checks each puzzle with the solver, but no claim covers it. Brute force confirms every lesson, and a sample of days and random puzzles. |
| grid | Whether shapes differ or are in one part is checked mainly by counting the shapes of up to five squares. |
| model, hints | Undoing a hint or several steps, the gauges, which pair is on a square, and saving as JSON agree with a plain model. Hints finish the puzzle from any record that can be read. |
| tabs, waiting | Apart from Undo, moves in several tabs come to the same as in one. That rests on each tab catching up before it moves, since saving replaces the trays. Storage fills and frees at random. |
| damage, rescue | They try random damage, every field, every cut, and a dozen changes to each character. |
| pairs, gestures | All 23 ties are drawn as the rules have them, dragged by either half. A card notes only the steps that its pair was seen to take. |
| fit, scrolling, stage | Every screen is tried at 25 widths from 320 to 1,280, with the test machine's fonts, and all 23 ties' notes at 740 by 360. Copy moves nothing, and whatever a held pair crosses still takes the pointer. |
| homemade, tying, maker | The advice gives the right fault, and "Show another" a real answer. "Tie them for me" finds varied ties, but its search is random and stops after a second, so it could miss some. |
| The other .tests files | They cover the keys, the mouse, touch, interrupted drags, addresses, saving, Puzzles and the Title box. |
| The scripts in test/ | They check when notes sound in the built site, and that only the mouse's left button drags. |

A few things were only tried by hand: an input method, a title's ellipsis, and whether words can be read over a held pair. With the processor slowed six times, "Tie them for me" took at most 0.8 seconds, and opening a link 0.3. Nobody has listened to the notes, and the animations aren't tested, apart from the angles that they turn to.

## Finding your way round site/src

| Part | Files |
|-|-|
| Rules | grid, ties, kit, puzzle, board, together, game, hints, discovery, progress, rescue |
| Dealing puzzles | trays, course, catalog, dealer, solver, uniqueness |
| Homemade puzzles | draft, checks, homemade, tying, titles, link |
| Geometry, words and notes | layout, outline, paints, advice, tunes |
| What the game and the maker both use | saving, navigation, pointing |
| The game's state and input | play, commands, gestures, sound |
| Views | app, stage, pairs, piece, shelf, notes, controls, mascot, confetti, picker, help |
| The maker's state and input | making, strokes, cursor |
| The maker's views | maker, easel, palette, finished |
| The tests' shared steps, which are .tests files with no tests | playing, painting, storing, measuring |
| The tests' shared puzzles and solver, which have none either | samples, drafts, brute_force |

A view's styles are in the .css file beside it, and shared ones are in site/style.css.

Puzzles are dealt from their names. So a change to the dealer, the trays, the course or the limits in kit.stet can change which puzzle a link opens, and deals.tests is there to stop that. A homemade puzzle's name is the puzzle itself, so its links depend on link.stet, on those limits, and on the order of the ties' tables.

## Stet's parts

The page uses the starter's look, icons, extra/undo, and the dialog, shortcuts, toasts and tooltips widgets. It leaves out extra/sortable, which puts lists in order. Its dragging helper makes a finger rest before it lifts anything, and reports no taps. Here a piece has to move at once, and a tap turns it. The message about damaged progress isn't a toast, since it has to stay until a move is saved, and a toast would lie over the buttons. A tie is chosen with the browser's own selects, since the menus widget's is for options that need markup.
