# Reviews

## 2027-01-09, at a6377d8

I read the spec, README.md and the code, and drove the built site in Chromium by keys, mouse and touch. I tried damaged and full storage, two tabs, double clicks, keys behind dialogs, bad links and dates, odd titles, an input method, and making and solving on a phone's screen. I also ran "Tie them for me" on 600 random paintings, opened about 1,200 dealt puzzles, and counted the answers of 450 by brute force. The puzzles and the rules of play showed no fault. Three bugs turned up elsewhere.

### Bugs

**1. Damage that leaves the saved text as JSON can wipe all progress, with no message.**

- Input: win lesson 1's star, and solve lesson 2 with hints. In `two-trays-progress`, change `"records"` to `"recorxs"`. Open lesson 4, look at Puzzles, and take a hint.
- Right answer: both medals are still there, since both records are whole, and README.md says that only a puzzle whose record can't be read starts afresh. If anything is lost, the page says "Some saved progress couldn't be read", and keeps the text under `.unread`.
- What it did: Puzzles shows no medals, and there's no message. After the hint, the saved text has only lesson 4, and nothing is under `.unread`. Homemade puzzles go the same way, and a tab that was already open drops its copy too. There's a copy under `two-trays-progress.replaced`, which the page never mentions or reads.
- Changing `"medal"` to `"medxl"` in lesson 1's record loses that one star, also with no message and nothing under `.unread`.

**2. After a refused save and then another tab's save, a tab stops saving, though there's room.**

- Input: in lesson 1, set Amber down, fill the browser's storage, and finish the puzzle. Free the storage. In a second tab, solve lesson 2 with hints. In the first tab, choose lesson 3 in Puzzles, and solve it with hints. Reload.
- Right answer: lessons 1, 2 and 3 all have their medals. Storage works again, and the tabs played different puzzles. With no second tab, the first move after freeing the storage does save everything, the star included.
- What it did: the first tab goes on saying "Your changes couldn't be saved on this device", saves none of its later moves, and doesn't show lesson 2's tick. After the reload, only lesson 2 has a medal.

**3. With an input method, the Title box can cut what was already there.**

- Input: in Finish's box, type the 22 letters `abcdefghijklmnopqrstuv`. Compose `にほんご` after them, move the caret to the start of that word while it's still being composed, and click Copy.
- Right answer: `abcdefghijklmnopqrstuvにほ`, which it gives if the caret is left at the word's end. README.md says that the excess is cut from what was just typed, "and never from what was there".
- What it did: the title became `abcdefghijklmnopqrstにほんご`, without the `uv`. I sent the composition through Chromium's DevTools protocol, and didn't use a real input method.

### For the owner to decide

These are as README.md has them, or it doesn't say. I saw each one.

- Damage that renames a record moves its medal, with no message. With `"1":` changed to `"3":`, lesson 3 has a star without being played, and lesson 1 has none.
- If a homemade puzzle's record can't be read, it leaves Puzzles, with its title, and its maker can then win its star. The page does give its message about damage.
- A puzzle that's renamed from "For Ann" to "For Bob" is listed as "For Ann" again after one move in a tab that has the older link open.
- A finished puzzle can't be opened in the maker. After Clear and a reload, changing it means painting it again.
