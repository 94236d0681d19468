# One Family's Winning Tickets

This is a crossword of digits to solve in a browser. One family has won every prize at the village raffle, and each entry is a relative's ticket. The clues are arithmetic. Grandma's may be a square, the twins' are each other's reversals, and Uncle's is the sum of two others.

    stet run --watch    # serves it at http://127.0.0.1:8080
    stet release        # writes the site to site/dist

It's written in Stet, whose pages are experimental, and it has only been tried in Chromium.

## How to play
Pick a square or a clue to put the *pencil* there, and type digits or use the keypad. Start with Grandma's ticket, which only a few numbers fit. Each puzzle is called a *raffle*, and is named by its grade and its number. Try Steady 1:

1. Open http://127.0.0.1:8080/?seed=1&grade=steady. Grandma's ticket is a power of 3.
2. Press "List the numbers that fit". Her list has 27 and 81.
3. Baby Bo's is twice hers. Under "Consider it together with…", press "Baby Bo's". That leaves only 27 and 54.
4. Press the button beside those numbers to write them in.

A choice of one number for each of several tickets, such as 27 and 54, is a *way* to fill them. As you go, you can *strike* numbers out of a ticket's list, and note *maybes*, which are small digits that a square might take.

Beside the grid, "What fits" has the lists, "Hint" checks your work and says where to look next, and "Explanation" walks from the empty grid to the answer. The button "How to play" lists the keys.

## The rules

### Raffles
- Every grid is 5 × 5. No ticket starts with zero, no two are equal, and just one answer makes every clue true. You win by your digits alone.
- At most six numbers fit Grandma's ticket on an empty grid. It's a square in about one raffle in six, and never at Gentle. Otherwise it's a cube, a power or a Fibonacci number.
- Most clues name a relative's ticket. Grandma and at most one other have a clue of their own, and a relative's clue names each of them.
- A raffle is made from the number and grade in its address, so a link shares it.
- Two raffles seldom have the same answer. Of the first 10,000, four Gentles and one Steady repeat an earlier one's, and none of 2027's daily Gentles repeats another's.

### Ways, steps and grades
To count as a way, the numbers must fit your digits, each other, and every clue about their tickets that names no other unfinished ticket.

A *step* lists every way to fill some unfinished tickets, and writes down the digits that all those ways share. No step of an explanation has more than twelve ways. The explanation grades each step. There and in a hint, a step shows its ways after each ticket from the second on, and if it ends with one way, its conclusion names the numbers.

A raffle's *grade* is how many unfinished tickets its hardest step takes together: one for Gentle, two for Steady, three for Tricky and four for Fiendish. Only digits are carried from step to step, so a player who keeps a list for each ticket can solve most Tricky and Fiendish raffles by comparing two lists at a time.

### Writing and undoing
- Straight after you type a digit, Backspace and "Rub out" take that digit, and put the pencil on its square. Once you've moved the pencil, clicked a square or made another change, they take the pencil's square, or the one before if that's empty. Neither works on a solved grid.
- A press that alters your digits, maybes or strikes is one *change*. Flipping a switch isn't a change, and nor is a press that would strike or bring back numbers but finds none.
- Clear removes digits, maybes and strikes as one change, and doesn't ask first.
- Undo goes back through your last 1,000 changes. It ends when you reload, open another raffle, or change this one in another tab.
- A screen reader is told just what's drawn in a square: "empty", "9", "9, crossed out", or "maybe 1, 2" with the smallest first. Maybes that a digit hides aren't read out.

### What fits
This lists the numbers that fit one ticket, or the ways to fill a *group* of up to four, and never looks at the answer. Its two switches, "Use my maybes" and "Strike out", aren't saved. They're off when a raffle opens, and stay as you set them from ticket to ticket.

- While "Use my maybes" is on, the maybes of empty squares are *in use*. An empty square that has some can then take only those digits, so a number that goes against them doesn't fit.
- While "Strike out" is on, pressing a number strikes it out or brings it back. While it's off, that pencils the number in, struck or not.
- A strike belongs to one ticket, and stays whatever digits you write or rub out. "Bring them all back" removes all of that ticket's strikes, even of numbers that don't fit just now.
- A number is *left* if it fits and isn't struck, and a way is left if all its numbers are. Only the chosen tickets' strikes and maybes count, and other tickets count by their digits alone.
- A struck number keeps its place, with a line through it. But where more than 48 fit, only the first 48 that are left show until you press "Show all". There a number goes as it's struck, and the focus moves to the next.
- Once a ticket has strikes, its list says how many numbers are left. Its clue gives the same count, as "2 left", even while the list is hidden. That goes once the ticket is full, and while the explanation is in place of your grid.
- A group's table has the ways that are left, or says that there are too many if over 200 are. Two tickets always get the exact answer. For three or four the page stops after trying 21 million numbers, which takes under a second, and says that it couldn't work them out. That's rare.
- A digit is highlighted if its square is empty and it's the same in all that's left. If nothing is left, the page says that a digit must be wrong, or else a strike if a chosen ticket has any. Where a chosen ticket has maybes in use, that message and the note on highlights name the maybes too.

"Keep only these" turns a group's table into strikes, and writes no digit. For each ticket in the group, it strikes every number that fits now but is in no way that your digits and strikes leave. A wrong maybe can hide the true way, so the ways that only your maybes keep out of the table still count, and a line beside the button says so. Checking those can take a second or two. If there are over 10,000 ways without the maybes, or it can't work them out, it strikes nothing and tells you.

### Hints
A hint is the first of these that applies. Hints and the explanation ignore maybes.
1. It crosses out your wrong digits, each until it's changed.
2. It names the tickets whose true number you've struck, each until its strikes change, and offers to bring back all their numbers.
3. It says which tickets to look at next, and then why, from your digits alone.

A hint stays while you work on it, and once you've changed a digit or a strike it offers to check them again. If it went because of your digits or strikes, it comes back when you put them back as they were. Clear ends it for good.

### Saving
The browser keeps the last 100 grids that you changed, with all their maybes and strikes. The 101st pushes out the one that was changed longest ago, finished or not. Trouble with one raffle's grid never loses another's.

- Nothing that a tab does, however long it's busy, changes another raffle's grid or ends its Undo, apart from pushing out the oldest. If two tabs change the same raffle at the same moment, either grid may win, and both end up showing the saved one. A busy tab's moment lasts until it's free.
- A grid that's pushed out while it's on your screen stays there, with its maybes, strikes and Undo, and your next change saves all of it again as the newest. Until then it opens empty elsewhere, and a change to that raffle in another tab, such as Clear, still replaces it here.
- If a save fails, the page warns you, and the tab holds on to its grids until it's closed or reloaded. Once the browser can save again, the next change saves them and ends the warning. If another tab saved the same raffle meanwhile, this tab's grid wins if it's still in that raffle, and the other's if it has left.
- There's never more than one warning. Dismissing it lasts until you open another raffle or a save works.
- If a saved grid can't be read, its raffle opens empty, and the page says once that some saved work couldn't be read, even if none of it can be. The first damaged text is kept under "raffles.unread", a second under "raffles.unread.2" and so on. Nothing is saved until there's room for that.
- Grids that an earlier version of the page saved still open, and count as older than any saved since. One from when Gentle was 4 × 4 is dropped without a message.

Saving has three known limits:
- If a busy tab starts a 101st grid and empties it again before it's free, that pushes out the oldest, even if another tab has just made room.
- The first change to an earlier page's grid needs room for a second copy of it.
- A tab that still has the earlier page can't see the newer saves, so reload it.

## What's proved
The *setter* drafts crosswords at random, and the page shows only one that has passed `Puzzle.of`. That check is run on every puzzle, and is proved to pass one only if it has just one answer that keeps the rules, at most six numbers fit its opening ticket, and its explanation reaches that answer with a hardest step that matches its grade. These are proved too:
- **Grades.** A raffle has the grade that was asked for. Steps of that many tickets solve it, and steps of fewer can't, in any order and however many ways they list.
- **The family.** Some clue is a reversal, some clue is a sum, and every ticket's clue names a relative or else a relative's names it.
- **Winning.** A grid counts as solved exactly when it keeps the rules.
- **Lists.** A ticket's list has just the numbers that fit, from the smallest up, and its count of those left is exact. The highlighted squares are just the empty ones that get the same digit in all that's left.
- **Tables.** A group's table has every way that's left, once each and no others, in whatever order you chose the tickets. So it has the true way while your digits are right and its true numbers are left. There are "too many ways" only if more than the limit are left. The page never gives up on two tickets, but nothing proved stops it giving up on three or four.
- **Maybes and strikes.** Just the maybes in use rule anything out. Striking or bringing back a number changes just that one, and bringing them all back changes just that ticket.
- **"Keep only these".** It strikes just the numbers that its rule gives, or, only where the group has maybes in use, nothing. It never strikes a true number while your digits and strikes are right, whatever your maybes are.
- **Steps.** A step has a row for each of its one to twelve ways, and no others. It writes just the digits that they share, and never a wrong one. As each ticket is brought in, "That leaves…" gives the numbers that fit or the true count of ways so far, and its table has just those ways.
- **Hints.** There's always one until the grid is full and right, and its kind follows the order above. It marks just the wrong digits or wrongly struck tickets, each until it's changed. Its step fills a square, is no harder than the grade, and is shown only while the digits that it rests on are there. No step with fewer tickets would do, unless it listed over twelve ways at some point.
- **Saved grids.** Adding a grid to the list of saved ones loses no other raffle's, except that a full list may lose one. A grid from that list has 25 squares. A save picks only earlier saves of its own raffle to replace.

The proofs are about calls that return, so none rules out a panic or a search that goes on for ever. They take as given a clue's arithmetic, the grid's list of entries, and which squares start a ticket. They end at the values that a view is handed, so none says that the page passes in the right grid, or draws what comes back.

## What's only tested
- **Clues and grids.** Tests check each clue's arithmetic and reminder, and that its words say the same of every number, beside a few relatives' numbers. They check a grid's size, that its entries are its runs of squares and interlock, and which squares can't take a zero.
- **The setter.** Tests check that it finishes, that Grandma, the twins and Uncle get their clues, and that at most two clues name nobody. Fiendish takes a second or several to set, so it's tested on only a few numbers.
- **Repeats.** Nothing rules one out. A script checks that at most 10 of Gentle 1 to 10,000 repeat an answer, and no daily Gentle of 2027.
- **Limits.** Tests check the limits of 200 ways, 100 grids and 1,000 changes, that the search for ways is quick, sorted and seldom gives up, and when "Keep only these" declines.
- **Strikes and hints.** Tests check whether a ticket has any strikes, and that the same strikes compare as equal, which Undo, Clear and hints rest on. They check that a step ignores strikes and maybes, and the rest of its words.
- **The rest of saving.** Tests check that your grid is kept, that only the oldest makes room, when the warning shows, and all use of storage. Busy tabs and full storage are compared with plain models, and reading is tried with a slip at every byte. With every number struck, 100 raffles take under 600,000 characters, and the tests save three times that.
- **The page.** All that it draws and says is only tested, mostly on a raffle that was worked by hand. Backspace is compared with a plain model, and test/built_site.py plays the built site in two real windows.

## Working on the code
Check a change with `stet prove --thorough`, and then `stet test --thorough --scripts`. After a change to saving, also run slow/hundred_raffles.py, whose top says how.

A change to the setter or the solver can change which puzzle a number gives, and so spoil shared links and saved grids. raffle.tests pins 105 raffles against that, three of them Fiendish.

| Part | Files in site/src |
|-|-|
| The rules | arithmetic, clue, layout, crossword, puzzle |
| Reasoning | pattern, fitting, ways, listing, keeping, step, solver, hint |
| What the proofs mean by a way, by what's left and by a grade | filling, leaving, deducing, and the lemmas in proofs/ |
| Setting | drafting, grading, setter |
| The story and its words | raffle, wording, narration |
| The player's state | pad, strikes, maybes, notes, cursor, game, address |
| Saved grids | keys, shelf, archive, backlog, mending, saving |
| An earlier page's saves | old_shelf |
| The views | app and the rest, most with a style sheet of the same name |
| The tests' helpers, and a plain model of ways | playing, storing, samples and trial, which end in .tests |

Each save of a grid is a *record* under a new key, "raffles/GRADE/NUMBER/STAMP", and archive.stet says why. A cleared raffle leaves a blank record, which isn't one of the 100 grids, and the latest 100 blanks are kept. Earlier pages kept every grid under "raffles", which is still read, and only shrinks.

The page uses Stet's look, icons, tabs, dialog, toasts, tooltips, shortcuts and extra/undo. It leaves out extra/data_table, whose columns are fixed fields, since the table of ways has a column for each chosen ticket, and nothing to sort, filter or select. The warning of a failed save isn't a toast, since the page can take one back only if it has a second button.
