# One Family's Winning Tickets

A crossword of digits. One family has won every prize at the village raffle, and each entry is a relative's ticket: Grandma's may be a square, the twins' are each other's reversals, and Uncle's is the sum of two others.

    stet run --watch    # serves it at http://127.0.0.1:8080
    stet release        # writes the site to site/dist

It's written in Stet, whose pages are experimental. It has only been tried in Chromium.

## Playing
Pick a square or a clue, and type digits or use the keypad. Start with Grandma's ticket. Beside the grid:
- **What fits** lists the numbers that still fit a ticket, or the ways to fill up to four together. It goes by your digits and your strikes, and by your maybes if you ask it to. It never looks at the answer.
- **Hint** crosses out wrong digits. If there are none, it names the tickets whose true number you've struck, each until its strikes change, and offers to bring back all their numbers. Otherwise it says which tickets to look at next, and then why, from your digits alone. A hint stays while you work on it, and once you've changed a digit or a strike it offers to check them again. Clear ends it for good. A hint that went because of your digits or strikes comes back if you put them back as they were.
- **Explanation** walks from the empty grid to the answer, and grades each step. There and in a hint, a step shows its ways after each ticket from the second on. If it ends with one way, its conclusion names the numbers.

Straight after you type a digit, Backspace and "Rub out" take that digit, and put the pencil on its square. Once you've moved the pencil, clicked a square or changed the grid in another way, as with a maybe or a strike, they take the pencil's square, or the one before if that's empty. Neither works on a solved grid.

A screen reader is told just what's drawn in a square: "empty", "9", "9, crossed out", or "maybe 1, 2" with the smallest first. Maybes that a digit hides aren't read out.

Undo goes back through your last 1,000 changes, and no further. It ends when you reload, open another raffle, or change this one in another tab. Clear removes strikes too, and doesn't ask first. It's one change, so Undo brings it all back within those limits.

A raffle is made from its number and its grade, which are in the address, so a link shares it. Every grid is 5 × 5. Repeats are rare: of Gentle 1 to 10,000, 4 repeat an earlier one's answer, and none of 2027's daily Gentles repeats another's. Of Steady 1 to 10,000, one does.

## Striking out
A ticket's list has a "Strike out" switch. It's off when a raffle opens, and stays as you set it from ticket to ticket. While it's on, pressing a number strikes it out or brings it back. While it's off, that pencils the number in, struck or not.
- **A strike belongs to one ticket,** and stays whatever digits are written or rubbed out. "Bring them all back" removes all of that ticket's strikes, even of numbers that don't fit just now. Winning goes by digits alone.
- **A struck number keeps its place,** with a line through it. Where more than 48 fit, only the first 48 that are left show until "Show all", so a number goes as it's struck, and the focus moves to the next.
- **Once a ticket has strikes,** its list says how many of the numbers that fit are left. So does its clue, as "2 left", while it has an empty square and the explanation isn't in place of your grid.
- **Tickets together** get no number that's struck for them, and the limit of 200 counts only those ways. Tickets outside the group count by their digits alone. Highlighted digits go by what's left.
- **"Keep only these"** strikes, for each ticket in the group, every number that fits it now but that no listed way gives it. It writes no digit, and never strikes a number because of a maybe (see below).
- **If nothing is left** and a chosen ticket has strikes, the page says that a digit or a strike must be wrong.
- **Each press that changes strikes** is one change for Undo, Redo and Backspace. One that changes none isn't a change.

## Using your maybes
What fits has a "Use my maybes" switch, for one ticket's list and for tickets together. It's off when a raffle opens, and stays as you set it from ticket to ticket. It isn't saved, and pressing it isn't a change for Undo or Backspace. Hints, the explanation and winning ignore maybes.
- **While it's on,** an empty square that has maybes can take only those digits. A square with no maybes can take any, and a square with a digit goes by its digit. Only the squares of the chosen tickets count.
- **A number that goes against your maybes doesn't fit,** so it isn't listed, counted or struck by "Keep only these". A way that goes against them isn't listed either, and the limit of 200 counts only the rest. A clue's "2 left" agrees with that ticket's own list, even while the list is hidden.
- **Where a chosen ticket has maybes in use,** the note on highlighted digits says that they follow from your maybes too. If nothing is left, the page says that a maybe could be what's wrong.
- **"Keep only these" doesn't trust a maybe.** It must never strike a true number while your digits and strikes are right, and a wrong maybe can hide the true way. So it spares a number that's in any way that your digits and strikes leave, even one that your maybes keep out of the table, and a line beside it says so. If there are over 10,000 such ways, or it can't work them out, it strikes nothing and tells you. The check can take a second or two.

## Saving
The browser keeps the last 100 grids that you wrote in, with their strikes, however many those are. Striking counts as writing, here and below. The 101st pushes out the one that was written in longest ago, finished or not. Trouble with one raffle's grid never loses another's.
- **Tabs don't get in each other's way.** Nothing that a tab does, however long it's busy, changes another raffle's grid or ends its Undo, except that the 101st grid pushes out the oldest. If two tabs change the same raffle at the same moment, either grid may win, and both end up showing the saved one. A busy tab's moment lasts until it's free. So if it starts a 101st grid and empties it again before then, that pushes out the oldest even if another tab has just made room.
- **A grid that's pushed out while it's on your screen** stays there, with its maybes, strikes and Undo. Your next change saves all of it again, as the newest. Until then it opens empty elsewhere, and a change to that raffle in another tab, such as Clear, still replaces it here.
- **If a save fails,** the page warns you, and the tab holds on to its grids until it's closed or reloaded. Once the browser can save again, its next change saves them and ends the warning. What other tabs saved for other raffles stays. If another tab saved the same raffle meanwhile, this tab's grid wins if it's still in that raffle, and the other's if it has left.
- **Dismissing the warning** lasts until you open another raffle or a save works. There's never more than one of it.
- **If a record can't be read,** its raffle opens empty, and the others are kept. The page says once that some saved work couldn't be read, even if none of it can be. The first text that had damage is kept under "raffles.unread", a second under "raffles.unread.2" and so on, and nothing is saved until there's room for that.
- **Grids that an earlier page saved** open as they were, and count as older than any saved since. The first change to one needs room for a second copy of it. Reload any tab that still has that page, since it can't see the newer saves.
- **A grid from when Gentle was 4 × 4** is dropped without a message.

## The rules that it keeps
- No ticket starts with zero, no two are equal, and every clue is true of just one answer.
- At most six numbers fit the opening ticket on an empty grid.
- The grade is how many entries have to be considered together at the hardest step, from one (Gentle) to four (Fiendish).
- A grade carries only digits from step to step. A player who keeps a list of candidates for each ticket can solve most Tricky and Fiendish raffles by comparing two lists at a time.
- Grandma's need not be a square. It is in about one raffle in six, and never at Gentle. Otherwise it's a cube, a power or a Fibonacci number.

A *way* to fill some tickets gives each a number that fits your digits, the other numbers, and each clue about them that names no unfinished ticket outside the group. What fits lists up to 200 of those that your strikes and any maybes in use leave, and says that there are too many only if there are more. Two tickets always get the exact answer. For three or four it stops at a limit of 21 million numbers tried, which takes under a second, and says that it couldn't work them out. That's rare: on the empty grids of raffles 1 to 40, at every grade, it happens to 1 of the 52,800 such groups.

A *step* lists every way to fill some unfinished tickets, and writes down the digits that all the ways share. Finished tickets aren't counted, and only digits are carried from one step to the next. No step of an explanation has more than twelve ways.

The brief has every entry described through a relative's, and also has Grandma's be a square. So Grandma and at most one other have a clue of their own, and each of those tickets is named in a relative's clue.

## What's proved
The setter drafts crosswords at random, and the page shows only one that has passed `Puzzle.of`. That check is run on every puzzle, and is proved to let one through only if:
- its answer has no ticket that starts with zero, no two equal tickets and no false clue;
- it has no other answer;
- at most six numbers fit its opening;
- its explanation leads from the empty grid to the answer, and its hardest step takes as many tickets as its grade says.

These are proved too:
- **Grades.** A raffle has the grade that was asked for. Steps of that many tickets solve it, and steps of fewer can't, in any order and however many ways they list.
- **The family.** Some clue is a reversal, some clue is a sum, and every ticket's clue names a relative or else a relative's names it.
- **Winning.** A grid counts as solved exactly when it keeps the rules.
- **What fits.** A number or a way is *left* if it has nothing that you've struck, and agrees with any maybes in use.
  - A ticket's list has just the numbers that fit your digits and agree with those maybes. Its count of what's left is exact.
  - A group's table has every way that's left, once each and no others, in whatever order you chose the tickets. With no strikes and no maybes in use, that's every way.
  - While your digits are right and the group's true numbers are all left, its table has the true way.
  - The highlighted squares are just the empty ones that get the same digit in all that's left.
  - A group has "too many ways" only if more than the limit are left. The page never gives up on two tickets, but nothing proved stops it giving up on three or four.
- **Maybes.** Those in use are just the ones in empty squares, while the switch is on. With it off, or with no maybes in the grid, they rule nothing out.
- **Strikes.** Striking a number or bringing it back changes just that number for that ticket. Bringing them all back changes just that ticket.
- **"Keep only these"** never strikes a true number while your digits and strikes are right, whatever your maybes are. It strikes just the numbers that fit a ticket of the group but are in none of its ways. Where the group has maybes in use, it also counts the ways that they hide, or else it strikes nothing.
- **Steps.** A step of a hint or an explanation has a row for each way, once each and no others, and has from one to twelve. It writes just the digits that they share, and never a wrong one. As each ticket is brought in, "That leaves…" gives the numbers that fit, or the true count of ways so far, and its table has just those ways.
- **Hints.** There's always one until the grid is full and right. It's the first of these that applies:
  - Your wrong digits, and no others. Each stays crossed out until it's changed.
  - The tickets whose true number you've struck, and no others. A ticket stops being named once its strikes change.
  - A step from your digits, which fills a square and is no harder than the grade. No step with fewer tickets would do, unless it listed over twelve ways at some point. It's shown only while the digits that it rests on are still there.
- **Saved grids.** Adding a grid to the list of saved ones loses no other raffle's, except that a full list may lose one. The records that a save picks to replace are only earlier ones of its own raffle. The rest of saving is only tested: that your grid is kept, that the one to go is the oldest and goes only to make room, which records are later swept away, and all reading and writing of the browser's storage.

## Where the proofs stop
- They're about calls that return, so none rules out a panic or a search that goes on for ever.
- They take as given a clue's arithmetic, the grid's list of entries, and which squares start a ticket.
- The limits of 200 ways, 100 saved grids and 1,000 changes to undo are only tested. The proofs speak of a limit, and not of its size.
- A grade is about steps as they're defined above, which carry only digits from one to the next.
- They end at the values that a view is handed. None says that the page passes in the right grid, or draws what comes back.

## What's only tested
- The arithmetic of each clue, such as what a prime or a reversal is, and that its words say the same. A plain reader that sees only the words is compared with each kind of clue on every number, beside a few relatives' numbers. Each reminder is spelled out in a test, and the examples of a square and a cube are worked out.
- That a grid's entries are its runs of squares, that they interlock, and that a list knows which squares can't take a zero.
- That the setter finishes. A fiendish raffle usually takes about a second in Chromium, and now and then several.
- That at most 10 of Gentle 1 to 10,000 repeat an answer, and no daily Gentle of 2027, which test/gentle_repeats.stet counts. Nothing rules out a repeat, and there are some at Gentle, Steady and Tricky.
- That the opening is Grandma's, the reversal the twins' and a sum Uncle's, and that at most two tickets have a clue of their own.
- That the search for a group's ways is quick and seldom gives up, and that lists go from the smallest up.
- That "Keep only these", with maybes in use, declines only where the ways without them are over 10,000 or can't be worked out. That hints ignore maybes.
- The rest of a step's words: the clues and rules that it cites, its conclusion, and the helpers that print a count or join a list.
- Whether a ticket has any strikes at all, and that the same strikes always compare as equal. Undo, Clear and the hint's naming of a ticket rest on those. That a hint's step is the same with strikes as without.
- That 100 raffles fit in storage. With every number struck they take under 600,000 characters, and the tests save three times that.
- Backspace, and saving from two tabs while storage fills and empties, which are each compared with a plain model. Reading is tried with a slip at every byte of a record.
- That tabs which fall behind each other lose nothing, that a pushed-out grid stays on the screen, and when the warning shows. Simulated tabs are kept from hearing each other and compared with a plain model, and test/built_site.py types beside a window that's really busy.
- That each square's description matches its drawing.
- All that the page draws, says and saves, including when it offers to check your digits and strikes. Most of those tests play a raffle that was worked by hand, and test/built_site.py plays the built site.

Tests that draw a raffle's number at random leave out Fiendish, which is slow to set, so that grade is tested on a few fixed numbers.

Run `stet prove --thorough`, and then `stet test --thorough --scripts`. After a change to saving, also run slow/hundred_raffles.py, whose top says how.

## The code
It's all in site/src. A change to the setter or the solver can change which puzzle a seed gives, and so spoil shared links and saved grids. raffle.tests pins 105 raffles against that, three of them fiendish.

| Part | Files |
|-|-|
| The rules | arithmetic, clue, layout, crossword, puzzle |
| Reasoning | pattern, fitting, ways, listing, keeping, step, solver, hint |
| What the proofs mean by a way, a step and a grade | filling, leaving, deducing, and the lemmas in proofs/ |
| Setting | drafting, grading, setter |
| The story and its words | raffle, wording, narration |
| The player's state | pad, strikes, maybes, notes, cursor, game, address |
| Saved grids | shelf, archive, backlog, saving |
| The views | app and the rest, most with a style sheet of the same name |

Each save of a grid is a record under a new key, "raffles/GRADE/NUMBER/STAMP", and archive.stet says why. A cleared raffle leaves a blank record, which doesn't count as one of the 100 grids, and the latest 100 of those are kept. Earlier pages kept every grid under "raffles", which is still read, and now only shrinks.

It uses Stet's look, icons, tabs, dialog, toasts, tooltips, shortcuts and extra/undo. It leaves out extra/data_table, whose columns are a record's fields. The table of ways has a column for each chosen ticket, and nothing to sort, filter or select. The warning of a failed save isn't a toast, since the page can take one back only if it has a second button.
