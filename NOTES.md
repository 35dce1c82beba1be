# Notes

There are no open questions.

## Rules that always hold

### Who may see and do what
- A **board member** makes and changes their own declaration and personal interests, and nobody else can, not even a secretary. They read every agenda with who must leave, and say whether they'll be at a meeting, until its day is over.
- A **secretary** keeps the organizations, the meetings and their items, the board's list and its rules. A secretary declares, and is counted, only if they also sit on the board.
- **Anyone else** sees nothing. People get in only by a secretary's invitation, and someone who has left can't sign in. No mail names an organization to someone who has yet to accept.
- Only its member and the secretaries find out what a tie is, or the reason for a personal interest. The rest of the board learns only that there is one, when it bears on an agenda. No reason is ever in the minutes, a printed agenda or a mail.

### Declarations
- Silence is never taken for "no tie", and nor is withdrawing an interest. An organization that's added after a member answered is unanswered for them.
- A **return** is when an organization is restored, or a member regains a seat in any way. A member is asked again for any answer from before a return of theirs or its organization's, or from before it was renamed. The form says why, and the register and reminders follow it.
- A "no tie" lapses at the earlier of two years' ends: that of the year that it was declared for, as the year stood then, and that of its year by the first month that the meeting goes by. So changing the first month can shorten its life, and changing it back undoes that, but nothing takes it past its own year.
- A tie stands until its member says that it has ended. A personal interest stands until it's withdrawn, through edits to its item, a move of the item or its meeting, a new year or a return. It affects no other item, and no yearly form or reminder.
- Declaring, changing or withdrawing an interest needs a seat both now and at the meeting, which mustn't be recorded yet.
- Nothing can be backdated. Every answer, and every step on an interest, stays in its member's history with the names, titles and day that they were shown.

### Rulings
- An item involves and names just those that the secretary chose. Being named is part of the item and is nobody's declaration, and withdrawing an invitation never takes a name off unnoticed.
- An item is cleared only when enough members are **counted**. A member is counted, once, only if all of these are true:
  - They had a seat at the end of the meeting's day, and sent no apologies.
  - The item doesn't name them. They have no tie to its organizations and no interest in it, and had none at the end of that day.
  - For each of its organizations, they had by then declared "no tie", under that day's name and since any return of theirs or its, and that answer hadn't lapsed.
- A member who attends **must leave** if the item names them, or if a tie or an interest of theirs stood at the end of the day. That holds whatever else they've answered, and they aren't still to be asked.
- A tie or an interest is **late** if it stands now but didn't at the end of the day, so new details or a new reason don't make one late. Its member isn't counted. Neither the screen nor the minutes ever say that they had declared it, or had to leave for it.

### Meetings
- Once a meeting's day is over, it stays over and its end never moves, even for a meeting that's entered or moved there afterwards. It goes by the board, the quorum, the first month and the organizations' names as they stood at that end. No later return, or change to those or to the time zone, alters who was counted or any verdict.
- Once a meeting is recorded, its record never changes.
- Only a secretary moves an item, and never onto or off a recorded meeting. A move never loses an item or leaves it on two agendas, even if two secretaries move it at once.

## Other rules that a user would notice

### The board
- Someone who has been invited to the board is on it, and still to be asked, before they first sign in. Their address can't be invited a second time, but they can be sent a new link, which changes nothing else.
- An invitation can't be withdrawn while an item of an unrecorded meeting names its invitee, even if its day is over. The refusal gives each such item with its meeting, earliest first.
- The year begins in the month that the secretary chooses, which starts as January, and changes by the date in UTC. Each year's form opens a month early, so that the year's first meeting can be cleared in time.

### Names
- Two names are the same if they differ only in capitals, spacing, hidden characters, or the style of a dash or a quotation mark. Turkish capitals of i are the exception. Any run of spaces counts as one, but "OakBank" isn't "Oak Bank".
- An organization can't be given another's name, even an archived one's. Nor can a person be given that of anyone else on the board's list, even one who has left or has yet to accept, though withdrawing an invitation frees its name at once. A secretary who's added when the server starts is never refused. Namesakes that are already saved can be edited and brought back, and a person's capitals or spacing can be changed.
- An organization is archived, and never deleted. That takes it off the form, so it's refused while an unrecorded meeting involves it, and an archived one can't be put on an item.
- A meeting calls an organization by its name on the day. An item's form offers it under that name, and finds it by its present one too. One that was added since has its present name, and nobody had answered about it. If any other had the same name on the day, even in the archive, the agenda, item form, record and minutes add "(added later)".

### The yearly form
- Only a new name has members asked again, and not a new relationship or description. Changing the name back restores the answers about it that haven't been replaced.
- A member is asked again at once if their answer, even a tie, won't last to the end of the present form's year, though it counts until it lapses. They're also asked again if the clock is set back to a day before the answer's. An answer that's given after a return follows it, even if a fast clock dated the return later.
- "No tie to the remaining" answers just what its confirmation named, under those names, and leaves out an earlier tie or an answer that's still being saved. If one of those organizations, or the answer about it, changes before it's confirmed, none is saved.
- In one day, going by UTC, a member can answer ten times about an organization, and take ten steps on their interest in an item. After that, only a new tie or a new interest is accepted.
- A reminder is mailed only when a secretary asks, only to members who have something to answer, and to each at most once an hour. An agenda's button reaches just those who are still to be asked, so it passes over someone who must leave each item that they haven't answered for. The register's button reaches them too. An invitee is told to accept, or to ask a secretary for a new link, and their link keeps working.

### Items
- "Enough" members is the board's quorum, which the secretary sets and which starts at 3, or the item's own number if that's higher. An item can be cleared while someone is still to be asked, and they stay listed as that. Nobody has to declare anything for an item that involves no organization.
- An agenda says of each member who must leave whether it's for a tie, for a personal interest, or because the item concerns them.
- Only those with a seat at its meeting can be named on an item. Someone who loses that seat stays on the item and doesn't hold up an edit or a move. They're ignored, and must leave again if they regain it.
- In an item's form, what's typed or pasted is one name, commas and all. If it's the whole of a name on offer, whatever the capitals or the spaces at its ends, that one is listed first, and Enter, leaving the field or saving picks just it. Otherwise Enter picks the first match. A name that's left unmatched stops the save, and so does one that two namesakes share, until one of them is picked. The form offers to list an unmatched organization, with the relationship Other, but not an archived one.
- An interest needs a reason that isn't blank, of up to 500 characters. A step on one is refused if the member's screen has missed a change to the meeting's title or day, to the item's title, organizations or their names, or their own last step on that item.
- The register lists personal interests, even of members who have left, newest first. Each member and item has one row, with the meeting, item, reason and date of their latest declaration or change of reason. Its status is the first that's true of "Withdrawn", "Item removed" (also for a deleted meeting) and "Declared". Both downloads give dates in UTC.

### Moving an item
- An item can be moved off any unrecorded meeting, onto any other whose day isn't over. Those are offered earliest first, and then in the order that they were added. The secretary stays on the agenda, and is told where the item went.
- It goes last, and is the same item, with its title, organizations, number needed, named members and personal interests. It's then ruled on for its new meeting's day, board and apologies, and its interests are changed or withdrawn there, under the same limit for the day. A history and the register give the meeting at which each step was taken.
- A move is refused if the chosen meeting's title or day isn't what was shown, or if the item has been edited, removed or moved since, even if that has been undone. Reordering an agenda doesn't count. An edit that has been undone stops a removal or a record only if the secretary's screen has received it, and then only on the first try.

### A meeting's day and its record
- A day runs from midnight to midnight in the board's time zone, with summer time. A secretary chooses that by its exact name, and an unknown one is refused. The first screen lists an unrecorded meeting as coming until its day is over. The dates of answers and of a record are shown in the reader's own zone.
- With no zone, which a secretary can also go back to, a day lasts for as long as it's that day anywhere: from 10:00 UTC on the day before until 12:00 UTC on the next. The first screen then also goes by the reader's date, and asks a secretary for a zone.
- A change of zone applies only to days that aren't over. One that has already ended in the new zone ends at the moment of the change, and misses any other rule that's saved with it.
- A meeting can't be recorded until its day has begun in the board's present zone. Until it's recorded, it shows a correction to a person's name, and a secretary can correct its day, its items and who attended, even for someone who has since left or whose invitation has been withdrawn. Someone who joined after its day isn't listed, and can't be ticked or unticked. Apologies stay with a meeting whose day is changed.
- A late tie or interest is said to have been declared after the meeting. If it's ended before the meeting is recorded, its member is counted again.
- The minutes go: ties, whom the item concerned, personal interests, late ties, late interests, who hadn't answered, and the count. Each kind is in order of name. A member who attended gets every sentence that's true of them, and one who sent apologies gets none.
