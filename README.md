# One Family's Winning Tickets

A crossword of digits. One family has won every prize at the village raffle, and each entry is a relative's ticket: Grandma's is a square, the twins' are each other's reversals, and Uncle's is the sum of two others.

    stet run --watch    # serves it at http://127.0.0.1:8080
    stet release        # writes the site to site/dist

It's written in Stet, whose pages are experimental. It has only been tried in Chromium.

## Playing
Pick a square or a clue, and type digits or use the keypad. Start with Grandma's ticket. Beside the grid:
- **What fits** lists the numbers that still fit a ticket, or the ways to fill up to four together. It goes by your digits, and never looks at the answer.
- **Hint** crosses out wrong digits, or else says which tickets to look at next, and then why. A hint stays while you work on it, and once you've changed a digit it offers to check them again.
- **Explanation** walks from the empty grid to the answer, and grades each step.

A raffle is made from its number and its grade, which are in the address, so a link shares it. The browser keeps the last 100 grids that you wrote in.

## The rules that it keeps
- No ticket starts with zero, no two are equal, and every clue is true of just one answer.
- At most six numbers fit the opening ticket on an empty grid.
- The grade is how many entries have to be considered together at the hardest step, from one (Gentle) to four (Fiendish).

A *way* to fill some tickets gives each a number that fits your digits, the other numbers, and each clue about them that names no unfinished ticket outside the group. What fits lists up to 200 ways, and says that there are too many only if there are more. Two tickets always get the exact answer. For three or four it stops at a limit of 21 million numbers tried, which takes under a second, and says that it couldn't work them out. That's rare: in raffles 1 to 40 it happened to 6 of about 180,000 such groups, on grids that were empty or had a few random digits.

A *step* lists every way to fill some unfinished tickets, and writes down the digits that all the ways share. Finished tickets aren't counted, and only digits are carried from one step to the next. Someone who keeps lists of candidates may find a raffle easier than its grade. No step of an explanation has more than twelve ways.

The brief has every entry described through a relative's, and also has Grandma's be a square. So Grandma and up to two others have a clue of their own, and each of those tickets is named in a relative's clue.

## What's proved
The setter drafts crosswords at random, and the page shows only one that has passed `Puzzle.of`. That check is run on every puzzle, and is proved to let one through only if:
- its answer has no ticket that starts with zero, no two equal tickets and no false clue;
- it has no other answer;
- at most six numbers fit its opening;
- its explanation leads from the empty grid to the answer, and its widest step is as wide as its grade.

These are proved too:
- The setter gives the grade that was asked for, if it returns.
- A grid counts as solved exactly when it keeps the rules.
- When the numbers for an entry are listed, they're exactly those that fit. While the digits so far are right, the true number is among them, and bringing in another ticket never loses the true way.
- The ways that are found for a group of tickets are all those that fit your digits, once each and no others, in whatever order you chose them. While your digits are right, the true way is among them.
- A group is found to have too many ways only if it has more than 200, and two tickets are never given up.
- No step or hint writes a wrong digit, and no hint calls a right digit wrong.

## What's only tested
- The arithmetic of each clue, such as what a prime or a reversal is, and that its words say the same. The proofs take that arithmetic as the clue's meaning.
- That smaller steps can't solve a puzzle. The setter checks this for each one, with code that isn't proved, and tests compare it with a plain solver.
- That the setter finishes. A fiendish raffle usually takes about a second in Chromium, and now and then several. Different seeds nearly always give different grids, but nothing rules out a repeat.
- That there's always a hint, that the opening is Grandma's, and that there are twins and an uncle.
- That a list for one ticket or for a step is given up only when it's too long, and that the search for a group's ways is quick and seldom has to stop.
- The code that turns the ways into the lists and tables on the page, and highlights their shared digits. Tests compare a group's rows with a plain trial of every digit.
- All that the page draws, says and saves. Most of those tests play a raffle that was worked by hand, and test/built_site.py plays the built site.

Run `stet prove --thorough`, and then `stet test --thorough --scripts`.

## The code
It's all in site/src. A change to the setter or the solver can change which puzzle a seed gives, and so spoil shared links and saved grids. raffle.tests pins twelve raffles against that.

| Part | Files |
|-|-|
| The rules | arithmetic, clue, layout, crossword, puzzle |
| Reasoning | pattern, fitting, ways, listing, step, solver, hint |
| Setting | drafting, grading, setter |
| The story and its words | raffle, wording, narration |
| The player's state | pad, cursor, shelf, game, address |
| The views | app and the rest, most with a style sheet of the same name |

It uses Stet's look, icons, tabs, dialog, toasts, tooltips, shortcuts and extra/undo. It leaves out extra/data_table, whose columns are a record's fields. The table of ways has a column for each chosen ticket, and nothing to sort, filter or select.
