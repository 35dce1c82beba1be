# Reviews

## 2027-01-08, at 1cf7f0f

Two bugs, and none in moving an item. The examples start from the board in TICKET.md's cases: on 2027-03-01, Ann, Bo and Cy declare no tie to Bank and Di a tie, the quorum is 3, the year starts in January, and the zone is Europe/London.

### What I tried
- **The built server:** strangers and members at the downloads, odd names, addresses and zones, the years 0 and 9999, formulas in cells, two secretaries removing each other at once, 60 moves racing a record or a deletion, restarts after a kill, and a data folder from before interests were saved by item.
- **Size:** 15 members, 4,000 organizations, 243 meetings, and a record of 10 items with 300 organizations each. No call that I timed took over 0.2 s.
- **Chromium:** the item form by keyboard, the move menu with 25 meetings and on a phone, and printing while a reason is on the screen.
- **Scenes:** an item that's moved while someone edits it, removes it, declares an interest in it or deletes its new meeting; apologies on a bad network; a year-old invitation; and the gaps below.
- **Not tried:** a real mail relay, backups, or data from before changes were dated.

### Bugs

**1. Moving the year's first month brings lapsed answers back, and clears items on them.**
- Input: the members answered on the form headed "Your 2027 declaration". On 2028-02-01 the secretary adds a meeting for 2028-02-10 with Loan (Bank). It's waiting, with Ann, Bo and Cy still to be asked, and Ann's form has 2 to answer. The secretary then changes the year's first month to April. Nobody answers anything.
- Right: Loan is still waiting. NOTES.md says, among the rules that always hold, that "no tie" counts only for meetings up to the end of the year that it was declared for, and that year ended on 2027-12-31.
- Seen: Loan is cleared with Ann, Bo and Cy, and Ann's form has nothing to answer. Once recorded, it reads "3 members could decide, which met the 3 needed." The rules' form warns only that members may be asked again.

**2. An organization's name is cut at a comma when it's typed in an item's form.**
- Input A: the list has "Oak Trust" and "Oak Trust, Leeds", and Cy has a tie to the first alone. In "Organizations involved", type `Oak Trust, Leeds`, click that option, and add the item.
- Input B: the list has "Acme, Inc.", and Di has a tie to it. Type `Acme, Inc.` and press Tab.
- Right: the item involves just the organization that was typed. The list allows such names, and a whole name without a comma is matched. So Cy can decide in A, and Di must leave in B.
- Seen in A: the item is saved with both organizations, and Cy must leave. The only sign in the form is a second chip.
- Seen in B: the form says that "Acme" and "Inc." aren't on the list, and offers to add each. Doing so puts two false organizations on every member's form, and they can never be deleted. The item involves those and not "Acme, Inc.", so Di is only still to be asked.

### For the owner to decide
I saw each of these. They look deliberate, or an owner could want them, but they could hurt someone.
1. **A member can rewrite a meeting that evening.** At 23:30 on its day, Di ends her tie to Bank and Bo withdraws his interest in Lunch. The minutes say of each item that 4 members could decide, and mention neither. Should a tie or an interest that stood at any time that day count?
2. **A late tie that's ended leaves no trace.** The next morning Ann declares a tie to Cafe, and then no tie. She's counted for Lunch, and the minutes say nothing.
3. **One secretary can answer in a member's place.** They rename Di and take her seat away, invite an address of their own as "Di", and declare no tie. Loan is then cleared with "Di" deciding, and is recorded so. Should a member be told when their name or seat is changed?
4. **Removing an item and entering it again drops its interests.** Bo had declared one in Lunch, and is counted for the new Lunch, with no warning to him or the secretary.
5. **An item can be moved off a meeting that's over, with one click and no trace.** Loan had too few after Ann's late tie. Once it's moved, that meeting's record doesn't mention it.
6. **Enter picks the first match, even if another is exact.** With "Allied Bank" on the list, typing `Bank` and Enter picks Allied Bank, and the item is cleared with Di deciding. Typing `Ed Smith` and Enter names Alfred Smith, and Ed is counted. The wrong one is highlighted first, and Tab gives Bank.
7. **The minutes give a tie under a name that its member never saw.** Bank is renamed Printer before the day ends, and they say "Di had declared a tie to Printer".
8. **A member isn't told that an item was moved.** Bo declares an interest in Lunch from a screen that missed its move. He's told "That item has been taken off the agenda.", but it's on April's, where he's counted.
9. **A clock that ran fast keeps someone who has left.** Ann is marked as having left while the clock says May 1. Once it's put back to March 1, she's still counted for April 5, with no warning.
10. **Names that only look alike are accepted.** "Bank" can be listed again with a Cyrillic а, or with U+2800 after it.

## 2027-01-08, at 404a26d

A second look, where the review above didn't go. Two more bugs. The code hasn't changed since that review, so its findings stand and aren't repeated. The examples start from the same board, with TICKET.md's meetings.

### What I tried
- **Mail, through an SMTP relay on this machine:** addresses that it rejects, defers or hangs on among good ones, addresses and names that aren't ASCII, a name with line breaks, a kill while the relay is down, and a stranger asking to reset an invitee's password. The good mail got through, and none went to a withdrawn invitation.
- **Saved data:** a folder from 3e8df6a, before changes were dated, with a record, namesakes and an open invitation; a journal cut in half and a second server on one folder, which are both refused; and ADMIN_EMAIL set to a member's or an invitee's address.
- **Chromium:** one action straight after another on the form and the agenda, two secretaries editing one item, reloading mid-form, a shared browser, printing, dragging, the time zone's field, other languages, odd numbers, and the years 0 and 9999.
- **Size:** a member's form of 4,000 organizations in Chromium, and records for 30 members. One of 200 items is saved, and one of 400 is refused as too large.
- **Scenes:** correcting an invitation, December, attendance on the evening, and recording early.
- **Not tried:** backups, since `stet deploy docker` needs a tool that this machine lacks, and a relay with TLS or a login.

### Bugs

**1. Correcting an invitation's address gets a member counted on an item that's about them.**
- Input: the secretary invites Ed at edd@example.com by mistake, and names him on April's Budget, which then says that Ed must leave. An address can't be edited, so they withdraw that invitation and invite Ed at ed@example.com. He accepts. Nobody touches the item.
- Right: Ed must still leave, or else the secretary is told that the item no longer names him. NOTES.md says that nobody is counted for an item that names them. It also says that someone who loses their seat is ignored, but to the secretary Ed never left the board.
- Seen: Budget is cleared with Ann, Bo, Cy, Di and Ed, and the agenda has "Must leave · 0". Once recorded, it reads "Budget: 5 members could decide, which met the 3 needed." The only sign is a chip, "Ed (no seat)", inside the item's edit form.

**2. "No tie to the remaining" is refused after a member has answered "No tie" on one row.**
- Input: a new member has Bank, Cafe and Dairy to answer, and nobody else is using the app. They click "No tie" for Bank, wait for it to be saved, click "No tie to the remaining 2", and confirm with "I declare this".
- Right: both answers are saved. The confirmation named just Cafe and Dairy, and neither has changed.
- Seen: neither is saved, and the page says "That wasn't saved, because this has changed since you opened it." Doing it again works. It happened on every try, in a scene and in Chromium, with 3 to 4,000 organizations. It doesn't happen if the first answer was a tie.

### For the owner to decide
I saw each of these too.
1. **A member can overrule the secretary on who attended, until midnight.** The secretary unticks Cy, so too few can decide Loan. At 23:30 Cy ticks himself, and Di unticks herself. The minutes say "Loan: 3 members could decide, which met the 3 needed.", and leave out Di's tie. Nothing shows who changed a box, or when.
2. **An answer on next year's form ends this year's tie.** On 2027-12-02, under "Your 2028 declaration", Di declares no tie to Bank, as she might if her job ends with the year. She's then counted for a Bank item on 2027-12-15. The confirmation doesn't say from when it applies.
3. **Two secretaries can't both add an organization to an item.** One adds Bank to Expenses while the other is adding Cafe. The second is told "Organization ids: This changed while you were editing.", and the form doesn't show what changed or offer both. "Keep mine" drops Bank, and Di is counted.
4. **A meeting can be recorded before it's held, for good.** Spring is recorded at 09:00 on its day. Ann then declares a tie to Bank, and is still counted for Loan. Di's first screen lists it under "Earlier meetings", and no longer tells her to step out.
5. **A removed secretary's invitations still work.** Eve invites another address of her own as a secretary, and is then marked as having left. She accepts afterwards, and is a secretary again. Should removing one withdraw, or point out, the invitations that they sent?
6. **The register drops ties that were never ended.** Once Bank is archived, Di's tie is in neither "All ties" nor the download. It also leaves the download when she leaves the board. So that year's register can't be downloaded whole afterwards.
7. **The download gives an answer under a name that its member never saw.** Once Cafe is renamed Casino, it has `Ann,Casino,To renew,No tie`, and doesn't say that she answered about Cafe.
8. **Nobody is told that a mail was rejected.** The relay refuses an address for good, but its invitation succeeds, and Remind lists that member among those reminded. The server logs no warning.
9. **A member's printed declaration leaves out their personal interests,** unless the secretary opens that history first. Only its heading is printed.
