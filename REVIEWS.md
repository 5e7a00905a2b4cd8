# Reviews

## 2027-01-09, at a6377d8

I read the spec, README.md and the code, and drove the built site in Chromium by keys, mouse and touch. I tried damaged and full storage, two tabs, double clicks, keys behind dialogs, bad links and dates, odd titles, an input method, and making and solving on a phone's screen. I also ran "Tie them for me" on 600 random paintings, opened about 1,200 dealt puzzles, and counted the answers of 450 by brute force. The puzzles and the rules of play showed no fault. Three bugs turned up elsewhere.

### Bugs

**1. Damage that leaves the saved text as JSON can wipe all progress, with no message.**

- Input: win lesson 1's star, and solve lesson 2 with hints. In `two-trays-progress`, change `"records"` to `"recorxs"`. Open lesson 4, look at Puzzles, and take a hint.
- Right answer: both medals are still there, since both records are whole, and README.md says that only a puzzle whose record can't be read starts afresh. If anything is lost, the page says "Some saved progress couldn't be read", and keeps the text under `.unread`.
- What it did: Puzzles shows no medals, and there's no message. After the hint, the saved text has only lesson 4, and nothing is under `.unread`. Homemade puzzles go the same way, and a tab that was already open drops its copy too. There's a copy under `two-trays-progress.replaced`, which the page never mentions or reads.
- Changing `"medal"` to `"medxl"` in lesson 1's record loses that one star, also with no message and nothing under `.unread`.

**2. After a refused save and then another tab's save, a tab stops saving, though there's room.**

- Input: in lesson 1, set Amber down, fill the browser's storage, and finish the puzzle. Free the storage. In a second tab, solve lesson 2 with hints. In the first tab, choose lesson 3 in Puzzles, and solve it with hints. Reload.
- Right answer: lessons 1, 2 and 3 all have their medals. Storage works again, and the tabs played different puzzles. With no second tab, the first move after freeing the storage does save everything, the star included.
- What it did: the first tab goes on saying "Your changes couldn't be saved on this device", saves none of its later moves, and doesn't show lesson 2's tick. After the reload, only lesson 2 has a medal.

**3. With an input method, the Title box can cut what was already there.**

- Input: in Finish's box, type the 22 letters `abcdefghijklmnopqrstuv`. Compose `にほんご` after them, move the caret to the start of that word while it's still being composed, and click Copy.
- Right answer: `abcdefghijklmnopqrstuvにほ`, which it gives if the caret is left at the word's end. README.md says that the excess is cut from what was just typed, "and never from what was there".
- What it did: the title became `abcdefghijklmnopqrstにほんご`, without the `uv`. I sent the composition through Chromium's DevTools protocol, and didn't use a real input method.

### For the owner to decide

These are as README.md has them, or it doesn't say. I saw each one.

- Damage that renames a record moves its medal, with no message. With `"1":` changed to `"3":`, lesson 3 has a star without being played, and lesson 1 has none.
- If a homemade puzzle's record can't be read, it leaves Puzzles, with its title, and its maker can then win its star. The page does give its message about damage.
- A puzzle that's renamed from "For Ann" to "For Bob" is listed as "For Ann" again after one move in a tab that has the older link open.
- A finished puzzle can't be opened in the maker. After Clear and a reload, changing it means painting it again.

## 2027-01-09, a second review, at 76e4a00

I read the code again, and drove the built site in Chromium where the first review hadn't. I tried the sound, 17 window sizes from 280 to 2,560 wide, Back and Forward with a dialog open, double taps on dialogs' buttons, blocked storage, 5,000 saved puzzles, 100 homemade ones, very wide titles and ones with invisible characters, "Tie them for me" pressed again and again, and about 2,300 random taps, drags and keys. None of it gave a panic, a wrong answer, a long wait or a lost medal. Four smaller bugs turned up, and the three above are still open, since the code hasn't changed. Phones and touch were emulated.

### Bugs

**4. By touch, the first drag is silent, and its notes then all sound at once.**

- Input: on a phone, load or reload lesson 1. Without tapping anything first, drag Amber from its card round the four corners of the left tray, and let go. Drag it again.
- Right answer: each step sounds as it's made, as it does with a mouse. A note that can't be played then is never played.
- What it did: the first drag made no sound. Its 24 notes were played together as the second began, with a peak of 0.93 of full scale, where the same drags by mouse peak at 0.09, and the fanfare at 0.10. A longer first drag, in lesson 12, saved up 78 notes, and peaked at 2.27, which is past clipping. That could hurt in headphones, and sound is on at first. I measured the page's output with an analyser, and didn't listen.

**5. On a short phone, a button scrolls away when it's tapped, so a second tap hits something else.**

- Input: by touch at 375 by 553, which is about what a small phone shows between its browser's bars, open lesson 6. Tap Amber's piece on its card, and scroll to the bottom. Tap Turn right twice, without moving the finger.
- Right answer: Amber makes a half turn, and stays in the hand.
- What it did: the first tap turned Amber, and scrolled the page by 106 pixels, which left the button almost off the screen. The second landed on Dusk's card, so Amber went back to the shelf, and Dusk was picked up. Lesson 10 also picks up Dusk, and so do both lessons at 360 by 560. At 568 by 320 the page jumps by over 300 pixels even in lesson 1.

**6. On small phones, buttons run off the side, where scrolling can't reach.**

- Input: solve lesson 1 at 667 by 375. Or open lesson 1, or the maker, at 320 by 568.
- Right answer: every button is whole, or can be scrolled to.
- What it did: at 667 wide, Next puzzle and Start over each lose 19 pixels, so that one reads "Start ov". At 640 by 360 they lose 32. At 320 wide, 26 of Mute's 44 pixels are off the screen, and the maker's right-hand cards and tools lose 7. At 280 wide, Mute is wholly off it. The amounts may differ with other fonts.

**7. "Tie them for me" can give just the ties that the draft already has.**

- Input: at 6 by 6, paint the left grid `AAAAA. BBBBB. ...... ...... ...... ......`, and the right `...... ...... ...... ...BBA ....BA .....A`. Press "Tie them for me" 60 times.
- Right answer: each press changes the pins or ties. README.md says "differently each time", and this painting has at least six ways.
- What it did: 10 of the presses changed nothing, and the advice still said "The draft is ready!". I built this painting to have few ways, so it will be rare.

### For the owner to decide

- A homemade puzzle can't be taken out of Puzzles. Changing the ties and pressing Finish again adds another tile each time, with the same trays drawn on it.
- With storage blocked, the notice "Your changes couldn't be saved on this device" lies over "Tie them for me" until it's dismissed. README.md avoids a toast for its own message for just that reason.
- With a Russian keyboard layout, the A key doesn't pick up Amber. It does with Caps Lock on, and with a French layout.
- Once the Title box has refused a 25th character, Ctrl+Z in it doesn't undo the typing.
- A title of just U+2800, the blank Braille pattern, is accepted as the heading, though README.md says that a title of nothing but invisible characters is no title.
