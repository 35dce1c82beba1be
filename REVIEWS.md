# Reviews

## 2027-01-08, at 1cf7f0f

Two bugs, and none in moving an item. The examples start from the board in TICKET.md's cases: on 2027-03-01, Ann, Bo and Cy declare no tie to Bank and Di a tie, the quorum is 3, the year starts in January, and the zone is Europe/London.

### What I tried
- **The built server:** strangers and members at the downloads, odd names, addresses and zones, the years 0 and 9999, formulas in cells, two secretaries removing each other at once, 60 moves racing a record or a deletion, restarts after a kill, and a data folder from before interests were saved by item.
- **Size:** 15 members, 4,000 organizations, 243 meetings, and a record of 10 items with 300 organizations each. No call that I timed took over 0.2 s.
- **Chromium:** the item form by keyboard, the move menu with 25 meetings and on a phone, and printing while a reason is on the screen.
- **Scenes:** an item that's moved while someone edits it, removes it, declares an interest in it or deletes its new meeting; apologies on a bad network; a year-old invitation; and the gaps below.
- **Not tried:** a real mail relay, backups, or data from before changes were dated.

### Bugs

**1. Moving the year's first month brings lapsed answers back, and clears items on them.**
- Input: the members answered on the form headed "Your 2027 declaration". On 2028-02-01 the secretary adds a meeting for 2028-02-10 with Loan (Bank). It's waiting, with Ann, Bo and Cy still to be asked, and Ann's form has 2 to answer. The secretary then changes the year's first month to April. Nobody answers anything.
- Right: Loan is still waiting. NOTES.md says, among the rules that always hold, that "no tie" counts only for meetings up to the end of the year that it was declared for, and that year ended on 2027-12-31.
- Seen: Loan is cleared with Ann, Bo and Cy, and Ann's form has nothing to answer. Once recorded, it reads "3 members could decide, which met the 3 needed." The rules' form warns only that members may be asked again.

**2. An organization's name is cut at a comma when it's typed in an item's form.**
- Input A: the list has "Oak Trust" and "Oak Trust, Leeds", and Cy has a tie to the first alone. In "Organizations involved", type `Oak Trust, Leeds`, click that option, and add the item.
- Input B: the list has "Acme, Inc.", and Di has a tie to it. Type `Acme, Inc.` and press Tab.
- Right: the item involves just the organization that was typed. The list allows such names, and a whole name without a comma is matched. So Cy can decide in A, and Di must leave in B.
- Seen in A: the item is saved with both organizations, and Cy must leave. The only sign in the form is a second chip.
- Seen in B: the form says that "Acme" and "Inc." aren't on the list, and offers to add each. Doing so puts two false organizations on every member's form, and they can never be deleted. The item involves those and not "Acme, Inc.", so Di is only still to be asked.

### For the owner to decide
I saw each of these. They look deliberate, or an owner could want them, but they could hurt someone.
1. **A member can rewrite a meeting that evening.** At 23:30 on its day, Di ends her tie to Bank and Bo withdraws his interest in Lunch. The minutes say of each item that 4 members could decide, and mention neither. Should a tie or an interest that stood at any time that day count?
2. **A late tie that's ended leaves no trace.** The next morning Ann declares a tie to Cafe, and then no tie. She's counted for Lunch, and the minutes say nothing.
3. **One secretary can answer in a member's place.** They rename Di and take her seat away, invite an address of their own as "Di", and declare no tie. Loan is then cleared with "Di" deciding, and is recorded so. Should a member be told when their name or seat is changed?
4. **Removing an item and entering it again drops its interests.** Bo had declared one in Lunch, and is counted for the new Lunch, with no warning to him or the secretary.
5. **An item can be moved off a meeting that's over, with one click and no trace.** Loan had too few after Ann's late tie. Once it's moved, that meeting's record doesn't mention it.
6. **Enter picks the first match, even if another is exact.** With "Allied Bank" on the list, typing `Bank` and Enter picks Allied Bank, and the item is cleared with Di deciding. Typing `Ed Smith` and Enter names Alfred Smith, and Ed is counted. The wrong one is highlighted first, and Tab gives Bank.
7. **The minutes give a tie under a name that its member never saw.** Bank is renamed Printer before the day ends, and they say "Di had declared a tie to Printer".
8. **A member isn't told that an item was moved.** Bo declares an interest in Lunch from a screen that missed its move. He's told "That item has been taken off the agenda.", but it's on April's, where he's counted.
9. **A clock that ran fast keeps someone who has left.** Ann is marked as having left while the clock says May 1. Once it's put back to March 1, she's still counted for April 5, with no warning.
10. **Names that only look alike are accepted.** "Bank" can be listed again with a Cyrillic а, or with U+2800 after it.
