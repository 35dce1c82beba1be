# Notes

## Open questions
- **Should changing the first month back undo a shortening?** Answers for 2027 lapse on June 30 if the first month is moved to July. As built, they count until December again once it's moved back to January, as they always have, so a slip can be undone. They never count past the year that they were declared for. If "never lengthens" is meant to rule this out too, members would have to answer again after such a slip.

## Rules that always hold

### Who may see and do what
- A **board member** makes and changes their own declaration and personal interests, reads every agenda with who must leave, and says whether they'll be at a meeting, until its day is over.
- A **secretary** keeps the organizations, the meetings, the board's list and its rules, and reads every declaration and personal interest. A secretary declares, and is counted, only if they also sit on the board.
- **Anyone else** sees nothing. People get in only by a secretary's invitation, and someone who has left can't sign in. No mail names an organization to someone who has yet to accept.

### Declarations
- Nobody makes, changes or removes a declaration for someone else, not even a secretary.
- Silence is never taken for "no tie". An organization that's added after I answered is unanswered for me.
- My answer is about the name that I was shown. If the organization is renamed, I'm asked again.
- I'm asked again about an answer from before its organization was last restored, or before I last regained a seat in any way. The form says why, and the register and reminders follow it. A tie still stands meanwhile.
- An answer can't be backdated, and every answer that I've given stays in my history.
- Only I and the secretaries find out what my tie is. The rest of the board learns only that there is one, when the organization is on an agenda.

### Personal interests
- Only its member declares, changes or withdraws a personal interest, and only they and the secretaries can find out its reason. No reason is ever in the minutes, a printed agenda or a mail.
- Each of those steps needs a seat both now and at the meeting, which mustn't be recorded yet. It's dated, and stays in its member's history with the meeting's title and day and the item's title as they were shown.
- An interest stands until it's withdrawn, through edits to its item, a move of the item or its meeting, a new year or a return. It affects no other item, and no yearly form or reminder. Withdrawing one is never a "no tie".
- Being named on an item is part of the item. It's nobody's declaration, and only a secretary changes it.
- Withdrawing an invitation never takes someone's name off an item unnoticed.

### Meetings
- An item involves and names just those that the secretary chose.
- An item is cleared only when enough members who'll be there have expressly declared no tie to every organization that it involves.
- A member with a tie to any of an item's organizations must leave, whatever else they've answered. If their only ties are late, they aren't said to have had to leave, but still aren't counted.
- Nobody is counted for an item that names them, or in which they have a personal interest, or had one at the end of the meeting's day.
- A member who attends must leave an item that names them, or in which their interest stood at the end of the day, whatever they've answered. They aren't still to be asked.
- The minutes never say that someone had declared a tie or an interest that they only declared afterwards.
- "No tie" counts only for meetings up to the end of the year that it was declared for, as that year stood when it was given. No change to the board's rules makes it count beyond that. A tie stands until its member says that it has ended.
- Nobody is cleared in hindsight. "No tie" has to have been declared by the meeting's day.
- Nobody is counted on a "no tie" from before they, or its organization, last came back by the end of the meeting's day.
- Nobody is counted twice, and nobody is counted who had left the board by the end of the meeting's day, or who sent apologies.
- A day that's over stays over, and its end never moves, even for a meeting that's entered afterwards.
- Once a meeting's day is over, no later return, or change to the board, its rules, its time zone or an organization's name, alters who was counted, or any verdict.
- Once a meeting is recorded for the minutes, its record never changes.
- A move never loses an item, or leaves it on two agendas, even if two secretaries move it at once.
- Only a secretary moves an item, and never onto or off a recorded meeting.

## Other rules that a user would notice
- "Enough" members is the board's quorum, a fixed number that the secretary sets. It starts at 3. An item can ask for more, but never for fewer.
- The year begins in the month that the secretary chooses, which starts as January. Each year's form opens a month early, so that the year's first meeting can be cleared in time.
- Moving the first month can shorten an answer's life, since it also lapses when a year begins by the new month. If an answer, even a tie, won't last to the end of the present form's year, its member is asked again at once, and the register and reminders follow the form. It still counts for meetings until it lapses.
- An item can be cleared while someone is still to be asked, if enough others have declared no tie. Whoever hasn't answered isn't counted, and stays listed as still to be asked.
- An item that involves no organization is cleared as long as enough members will be there who aren't named on it and have no interest in it. Nobody has to declare that they have none.
- Someone who has been invited to the board is on it, and still to be asked, even before they first sign in. Their address can't be invited a second time, but they can be sent a new link, which changes nothing else.
- Changing an organization's description doesn't ask anyone again. Changing its name back restores the answers that were given about that name and haven't been replaced.
- Two organizations can't have the same name, whatever the capitals, spacing, hidden characters, or style of dash or quotation mark. Turkish capitals of i are the exception. Any run of spaces counts as one, even no-break spaces, but "OakBank" isn't "Oak Bank". Two that an earlier version let through stay as they are until one is renamed.
- Nobody can be invited under, or renamed to, the name of anyone else on the board's list, even one who has left or has yet to accept. Names are compared as for organizations, and withdrawing an invitation frees its name at once, even if an unrecorded meeting still lists it. Saved namesakes stay, and can be edited or brought back, or have their name's capitals or spacing changed. A secretary who's added when the server starts is never refused for their name.
- An organization is archived, and never deleted. That takes it off the form, so it's refused while a meeting that isn't recorded yet involves it.
- A meeting can't be recorded before its day. Until it's recorded, it shows a correction to a person's name, and a tie or an interest that's declared late.
- A tie is late if the member's last answer about that organization by the end of the meeting's day wasn't a tie, or there was none. The screen and the wording say that it was declared after the meeting, and the wording has those sentences after all the ones about who had to leave. A late tie isn't mentioned if its member sent apologies, or ends it before the meeting is recorded. A member who ends one is counted again.
- A personal interest is late under the same rules as a tie, so a new reason doesn't make one late.
- An interest needs a reason that isn't blank, of up to 500 characters. After a member's ten steps on one item in a day, going by UTC, only a new interest is accepted.
- A step is refused if the meeting's title or day, the item's title, or its organizations or their names differ from what the member's screen showed. So is one from a screen that has missed their own last step on that item.
- A secretary can name on an item only those with a seat at its meeting. Someone who loses that seat stays on the item and is ignored, so they must leave again if they regain it.
- An invitation can't be withdrawn while an item of an unrecorded meeting names its invitee, even if its day is over. The refusal gives each such item with its meeting, earliest first. An item that already names a withdrawn invitee stays as it is, and can be edited.
- In an item's form, what's typed or pasted is one name, commas and all. If it's the whole of a name on offer, whatever the capitals or the spaces at its ends, that one is listed first, and Enter, leaving the field or saving picks just it. Otherwise Enter picks the first match. A name that's left unmatched stops the save, and so does one that two namesakes share, until one of them is picked.
- An agenda says of each member who must leave whether it's for a tie, for a personal interest, or because the item concerns them.
- The minutes go: ties, whom the item concerned, personal interests, late ties, late interests, who hadn't answered, and the count. Each kind is in order of name. A member who attended gets every sentence that's true of them, and one who sent apologies gets none.
- The register lists personal interests, even of members who have left, newest first. Each member and item has one row, with the titles, day, reason and date of their latest declaration or change of reason. Its status is the first that's true of "Withdrawn", "Item removed" (also for a deleted meeting) and "Declared". Its download dates each by UTC, as the other one does.
- Until a meeting is recorded, a secretary can correct its day, its items and who attended, even for someone who has since left or whose invitation has been withdrawn. Someone who joined after its day isn't listed, and can't be ticked or unticked. Apologies go with a meeting that's moved.
- A secretary can move an item off any meeting that isn't recorded, even one whose day is over. Every other meeting that isn't recorded and whose day isn't over is on offer, earliest first, and those on one day in the order that they were added. The secretary stays on the agenda, and is told where the item went. No mail is sent.
- A moved item goes last, and is still the same item, with its title, organizations, own number needed and named members, even one who has no seat there. It's ruled on for its new meeting's day, board and apologies, and the meeting that it left keeps no trace of it.
- Personal interests go with a moved item, and are then in time or late by its new meeting's day. Their members change or withdraw them there, under the same limit for the day. A history and the register still give the meeting at which each step was taken.
- A move is refused if the item has been edited, removed or moved since the screen showed it, even if that has been undone, or if the chosen meeting's title or day differs from what was shown. Reordering an agenda doesn't count as moving an item.
- An organization that was added after a meeting's day has its present name there, and nobody had answered about it. If any other had the same name on that day, even in the archive, that meeting's agenda, item form, record and minutes add "(added later)" to it. One that has been renamed since is offered for the meeting's items under its name on the day, and is found by either name.
- "No tie to the remaining" answers just what its confirmation named, under those names, and leaves out an earlier tie or an answer that's still being saved. If one of those organizations, or the answer about it, changes before it's confirmed, none is saved.
- A member can answer about one organization ten times in a day, going by UTC. After that only a new tie is accepted, until the next day.
- No second person confirms a change to the board.
- The server trusts its clock, and withholds no verdict. If it's set back to an earlier day, the answers that are dated after that day are asked for again.
- Years change by the date in UTC.
- A meeting's day runs from midnight to midnight in the board's time zone, with summer time. A secretary chooses that by its exact name, such as Europe/London, and an unknown one is refused. The first screen lists an unrecorded meeting as coming until its day is over. The dates on answers and on a record's stamp are still shown in the reader's own zone.
- With no zone, which a secretary can also go back to, a day lasts for as long as it's that day anywhere in the world. The first screen then also goes by the reader's date, and asks a secretary for a zone.
- A change of zone applies only to days that aren't over. One that has already ended in the new zone ends at the moment of the change, and misses any other rule that's saved with it. One that hasn't begun there can't be recorded until it does.
- An agenda's Remind button reaches only those who are still to be asked, so it passes over someone whose only unanswered items are ones that they must leave. The register's button reaches them.
- A reminder is mailed only when a secretary asks, only to members who have something to answer, and to each at most once an hour. One to someone who has yet to accept tells them to do so, or to ask a secretary for a new link. Their link keeps working.
