# Notes

## Open questions
Each of the first five lets an item be cleared that perhaps shouldn't be, so settle those before the next release.

1. **Should ending a late tie have its member counted again?** Today Ann can declare a job at Bank three days after a meeting, and end it before that's recorded. The item is cleared again, and the minutes don't mention it. Keeping her out would be safer, but a tie that was declared by mistake would then undo a valid decision for good.
2. **Should members be asked again when an organization is restored?** Nobody can declare a tie while it's archived, yet today the year's earlier "no tie" clears an item as soon as it's back. It could be treated as newly added. The same goes for a member who is brought back.
3. **Should the board set its time zone?** Today a "no tie" at 11:00 UTC on the morning after still clears an item, a tie then is minuted as "had declared", and a meeting can be recorded for good from 10:00 UTC on the day before. A zone would narrow all three to the day itself.
4. **Should a second person confirm changes to the board?** Today one secretary can invite addresses of their own and clear an item with them, or give one member another's name, which then goes in the minutes.
5. **Should verdicts be withheld while a saved change is dated ahead of the clock?** Today someone who is marked as having left by a fast clock is still counted at meetings before that date, until a secretary edits and saves them again. Only the server's log warns of it. The app can't tell which time was wrong, and refusing changes would block that remedy.
6. **Should apologies be dropped when a meeting is moved?** Today they go with it, so a member who comes after all isn't told to leave until they're ticked. Dropping them would count people who may still be away.

## Rules that always hold

### Who may see and do what
- A **board member** makes and changes their own declaration, reads every agenda with who must leave, and says whether they'll be at a meeting, until its day is over.
- A **secretary** keeps the organizations, the meetings, the board's list and its rules, and reads every declaration. A secretary declares, and is counted, only if they also sit on the board.
- **Anyone else** sees nothing. People get in only by a secretary's invitation, and someone who has left can't sign in.

### Declarations
- Nobody makes, changes or removes a declaration for someone else, not even a secretary.
- Silence is never taken for "no tie". An organization that's added after I answered is unanswered for me.
- My answer is about the name that I was shown. If the organization is renamed, I'm asked again.
- An answer can't be backdated, and every answer that I've given stays in my history.
- Only I and the secretaries find out what my tie is. The rest of the board learns only that there is one, when the organization is on an agenda.

### Meetings
- An item is cleared only when enough members who'll be there have expressly declared no tie to every organization that it involves.
- A member with a tie to any of an item's organizations must leave, whatever else they've answered. If their only ties are late, they aren't said to have had to leave, but still aren't counted.
- The minutes never say that someone had declared a tie that they only declared afterwards.
- "No tie" counts only for meetings up to the end of the year that it was declared for. A tie stands until its member says that it has ended.
- Nobody is cleared in hindsight. "No tie" has to have been declared by the meeting's day.
- Nobody is counted twice, and nobody is counted who had left the board by the end of the meeting's day, or who sent apologies.
- Once a meeting's day is over, no later change to the board, its rules or an organization's name alters who was counted, or any verdict.
- Once a meeting is recorded for the minutes, its record never changes.

## Other rules that a user would notice
- "Enough" members is the board's quorum, a fixed number that the secretary sets. It starts at 3. An item can ask for more, but never for fewer.
- The year begins in the month that the secretary chooses, which starts as January. Each year's form opens a month early, so that the year's first meeting can be cleared in time.
- An item can be cleared while someone is still to be asked, if enough others have declared no tie. Whoever hasn't answered isn't counted, and stays listed as still to be asked.
- An item that involves no organization is cleared as long as enough members will be there.
- Someone who has been invited to the board is on it, and still to be asked, even before they first sign in. Their address can't be invited a second time, but they can be sent a new link, which changes nothing else.
- Changing an organization's description doesn't ask anyone again. Changing its name back restores the answers that were given about that name and haven't been replaced.
- Two organizations can't have the same name, whatever the capitals, spacing, hidden characters, or style of dash or quotation mark. Turkish capitals of i are the exception. Any run of spaces counts as one, even no-break spaces, but "OakBank" isn't "Oak Bank". Two that an earlier version let through stay as they are until one is renamed.
- An organization is archived, and never deleted. That takes it off the form, so it's refused while a meeting that isn't recorded yet involves it.
- A meeting can't be recorded before its day. Until it's recorded, it shows a correction to a person's name, and a tie that's declared late.
- A tie is late if the member's last answer about that organization by the end of the meeting's day wasn't a tie, or there was none. The screen and the wording say that it was declared after the meeting, and the wording has those sentences after all the ones about who had to leave. A late tie isn't mentioned if its member sent apologies, or ends it before the meeting is recorded.
- Until a meeting is recorded, a secretary can correct its day, its items and who attended, even for someone who has since left or whose invitation has been withdrawn. Someone who joined after its day isn't listed, and can't be ticked or unticked.
- An organization that was added after a meeting's day has its present name there, and nobody had answered about it. One that has been renamed since is offered for the meeting's items under its name on the day, and is found by either name.
- A member can answer about one organization ten times in a day, going by UTC. After that only a new tie is accepted, until the next day.
- If the server's clock is set back to an earlier day, the answers that are dated after that day are asked for again.
- Years change by the date in UTC. A meeting's day lasts for as long as it's that day anywhere in the world.
- A reminder is mailed only when a secretary asks, only to members who have something to answer, and to each at most once an hour.
