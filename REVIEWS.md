# Reviews

## 2027-01-09, second review, at af20e02
**One bug, which loses saved digits.** Two smaller points for the owner follow it. The six from the first review, below, weren't tried again.

### The bug: a save in one tab can erase digits that another tab has just saved, in a different raffle
**Input.** Start with nothing saved.
1. In tab A, open Tricky 3.
2. In tab B, open Gentle 154. Press "List the numbers that fit", "Use my maybes" and "Maybes". Pick Dad's clue, type 5 and 6, and consider it together with Baby Bo's.
3. Still in B, type 7, 8 and 9 in quick succession. The tab is now busy for four to seven seconds.
4. While it's busy, go to A and type 8192.

**The right answer.** Tricky 3 keeps 8192. No save failed, storage is nearly empty, and B never opened that raffle. README.md says that "Trouble with one raffle's grid never loses another's", and that Undo lasts until you "change this one in another tab".

**What it did.** Digits appear in A and then vanish, and once B is free the grid is empty. There's no warning, Undo is disabled, and a reload doesn't bring them back. Digits from before step 3 stay, but can no longer be undone. Digits were lost in 8 of 8 tries, with two windows or two tabs of one window.

It doesn't need that raffle, or a slow list. Each of these lost digits that were typed in Tricky 3 in another window:
- **Just opening a raffle.** Type 8192 at five keys a second while B opens a Steady link. A digit went missing in 3 of 120 tries, and in 5 of 40 with 90 grids saved. With no tab opening, it was 0 of 40.
- **"Keep only these".** In B, open Tricky 8 and turn on "Use my maybes". Note the maybes 1, 2 and 3 in the first squares of 8 Across, 3 Down and 1 Across, one each. Consider Aunt Flo's with Ada's and Ivy's, and press the button. Digits typed in the next 0.6 s were lost in 3 of 3 tries.
- **A worker's script that can't be loaded.** In B, open Fiendish 743. All three digits that were typed while it was being drawn were lost.

### For the owner to decide
1. **A screen reader isn't told which digits are wrong.** In Tricky 3, type 81, write 9 in the first square of 3 Down, and ask for a hint. It says "1 digit is wrong. It's crossed out in the grid." In Chromium's accessibility tree that square is "Row 2, column 1", described as "9", just as a right one would be. A square that has maybes is described as "empty".
2. **Undo goes back only 1,000 changes, which README.md doesn't say.** Type 8192, press Clear, and then change a maybe 1,000 times. Undo can't reach 8192, though it can after 999. Few players would get that far.

### What was tried
All of it was on the built site in Chromium, but for the sweep, which ran natively.
- **Two tabs at the same moment,** with real key presses, where the first review looked at saving and its failures.
- **Whether a step's words are enough.** A separate solver used only the clues and rules that each step cites. It got the page's numbers, counts and conclusions for all 2,354 stages of 154 explanations and 409 hints, the hints from right digits in random squares.
- **A sweep** of every daily raffle of 2027, at all four grades, and six large numbers up to 99,999,999. All 1,484 were set and explained with no panic, and no two have the same answer. The 154 that were also opened on the page had the same answer there.
- **Keys** after the focused button has gone or been disabled, with Caps Lock, and with Shift for digits. On a Russian layout Ctrl+Z works, but the M key doesn't switch to maybes.
- **Other places.** Five languages, some with other calendars or digits, time zones from −11 to +14, a site in a subfolder, and links with extra parts.
- **The network.** Going offline after the page has loaded, and a worker's script that's cut short or is a page of HTML.
- **The screen.** High contrast, print styles, a phone on its side, a tablet, a second tap on the winning digit, and typing with 8,100 numbers shown.

## 2027-01-09, at e5dad7c
**No bug found.** Six things that could hurt a player are below, for the owner to decide.

### What was tried
All of it was on the built site in Chromium, but for the two sweeps, which ran natively.
- **The proved rules.** A separate solver read 92 raffles, of all grades, from the page's words alone. Each had one answer and a short opening, and each step's counts, tables and digits were right.
- **Random play** on those raffles, with digits, maybes, the switch, strikes, groups, "Keep only these", hints, Undo, Redo and Clear. About 23,000 lists and tables matched a plain model, as did their highlights and the clues' counts. The one difference was a refusal, which is in 3 below.
- **Sweeps.** 9,800 raffles were set and explained with no panic. The slowest, Fiendish 743, takes 4.6 s in Chromium. 28,800 groups were listed with maybes, and the slowest were timed on the page.
- **Saving.** Two tabs, a frozen tab, Back from another site, storage that's full or refused, text that's cut short, damage while storage is full, and the 101st grid.
- **The page.** Odd addresses, double clicks, keys in the help and the number field, ten Fiendish raffles left half drawn, no worker, keys on a solved grid, a 320 px screen and dark mode.

### For the owner to decide
Worst first. Each was seen, and each may be what you want.

1. **Once the warning of a failed save is dismissed, later failures are silent, even in another raffle.** With storage full, type 1 in Steady 5 and press "Dismiss". Open Tricky 5 and type 345. No warning shows, and after a reload that grid is empty. The warning returns only after a reload, or once a save has worked and another fails. Should it return for each raffle?
2. **Another tab can take away the Undo of a Clear.** Open Tricky 3 in two tabs. In the first, type 8192 and press Clear. In the second, type 4 and press Undo. Both grids are now empty, Undo is disabled in both, and 8192 is gone. README.md said that Undo lasts until you reload or open another raffle, and now names this case too.
3. **With maybes in use, "Keep only these" often doesn't keep only these.** README.md says so, and it's what stops a wrong maybe from getting a true number struck. Both examples are in Tricky 3, with the switch on.
   - Note a maybe 1 in the first square of 7 Across. Ivy's with Dad's has 4 ways, but after the press Dad has 7 numbers left.
   - Note the maybes 5, then 7 and 8, then 2, then 0 and 4 in 3 Down. Mum's with Biscuit's has 200 ways, and the press says "Nothing was struck". With maybes in every square it refused 47% of 5,214 tables. It can refuse well under its limit of 10,000, as it did for a group of Tricky 20270119 that had 2,986 ways without the maybes.
4. **The 101st grid can wipe one that's open in another tab.** Save 100 grids, and leave the oldest open. In a second tab, type a digit in a new raffle and press Undo. The first tab's grid goes blank, with no message and no Undo, and 99 grids are left. You've settled that the oldest goes, but not that it goes while it's on the screen.
5. **What fits can give up on a group that has few ways.** On Steady 57's empty grid, Ada's with Ivy's, Uncle's and Mum's has 81, and the page "couldn't work them out". With maybes 0 and 6 in the last square it has 22, and the page says the same, though the ticket has it list exactly the ways that agree. It happened to 2 of the 28,800 groups. A wrong maybe can also slow a pair: in Gentle 154, with maybes 5, 6 and 7 in the first square of 2 Down, Dad's with Baby Bo's freezes the page for 1.7 s, and for over a second at the next maybe.
6. **Tricky raffles repeat too,** though SPEC.md has each seed make a new grid. Tricky 1021 and 1361 have the same answer, and are the only such pair in 1 to 3,000. Fiendish 1 to 800 has none. Only Gentle has a limit from you.
