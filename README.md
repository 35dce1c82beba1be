# Board Interests

A web app for a charity's board. Once a year, each member declares whether they have a tie to each organization that the charity deals with. A member can also declare a personal interest in one agenda item, and the secretary can name the members whom an item concerns. For every item, the app then shows who must leave the room, who is still to be asked, and whether enough members remain to decide. The secretary can move an item to another meeting, and also gets a register of interests, email reminders, and a fixed record of each meeting with wording for the minutes.

    ADMIN_EMAIL=you@example.com ADMIN_PASSWORD=a-long-password stet run --watch

Open http://127.0.0.1:8081 and sign in as that account, which is the first secretary. The first screen says what to do next. Invitations and reminders are printed in the terminal until mail is set up. That command and `stet test` need Node 22.15 or later, and a few tests need Chromium.

NOTES.md has the rules. To read the code, start with src/state.stet (the data and its rules), src/days.stet (when a day ends), src/clearance.stet (the verdicts), src/interests.stet (personal interests), src/moves.stet (moving an item) and src/access.stet (who sees what). The page is in site/, and the minutes' wording in share/wording.stet.

## Meetings that are recorded late
A meeting's day is over at midnight in the board's time zone, or with no zone, at 12:00 UTC on the next day. From then on, it goes by who was on the board, the quorum, the year's first month and the organizations' names as they stood at that moment. So does a meeting that's entered, or moved to that day, afterwards. This has two limits:
- A change that's made before the day is over still applies to the meeting, even if the meeting itself has finished.
- Changes that were saved by an earlier version of the app, which didn't keep their dates, count as having always been so, and aren't known as returns. Its records stay as they are.

## Limits that could surprise a secretary
- **Someone who's invited again is a new person.** To correct an address, take their name off any unrecorded item, withdraw the invitation, send a new one, and name them again. Enter any apologies again too.
- **A meeting can change until its day is over.** Until then a member can end a tie, withdraw an interest, or tick or untick themselves over your correction, and the minutes won't show it. Nor do they show a late tie that's ended before you record.
- **Recording is final,** even on the morning of the meeting.
- **An answer on next year's form applies at once.** "No tie" in the year's last month also ends a tie for that month's meetings.
- **Nobody is told when an item is moved or removed,** and the meeting keeps no trace of it. One that's entered again has none of its personal interests.
- **Two secretaries' changes to one item's organizations aren't merged.** The second has to keep one list or the other.
- **After a renaming,** the minutes and the register's download can give an answer under a name that its member never saw. Names that only look alike, as with a Cyrillic а, count as different.
- **The register and its download leave out** archived organizations and the ties of members who have left, so download it first. A printed declaration has its personal interests only if you open their history.
- **A removed secretary's invitations still work** until you withdraw them.
- **Nobody is told when a mail is rejected.**

## What's proved, and what's only tested
The proofs take Stet's store and libraries on trust, and say nothing of a call that panics. Several rules below rest on these, which are only tested:
- who is a secretary, since that's kept with the accounts
- that an item, a meeting, a person or the board's rules are saved as the secretary entered them
- which names count as the same
- when it's midnight in a time zone.

### Proved of every change that the server can make
These don't vouch for what an earlier version saved, or for converting it. The first list is also checked as each change is saved:
- Only a member of the board adds to their own declaration. Each answer has the time that it was given, and the year's first month and the organization's name at that time, and none is ever altered or removed.
- Only its member declares, changes or withdraws a personal interest. They need a seat both then and on the day of the item's meeting, which mustn't be recorded yet. Each of those steps keeps its time, the meeting's title and day, and the item's title, and none is ever altered or removed.
- After ten answers in a day about one organization, a member can add only a new tie. After ten steps on one item, they can add only a new interest. Counting to ten is only tested.
- Only a secretary changes the board's list, its rules, the organizations, the meetings, which meeting an item is on, whom it names, or someone else's apologies. Once a meeting's day is over, only a secretary changes who attended.
- The board is never given an unknown time zone.
- An organization is never deleted, or given a name that another has.
- Nobody is given a name that someone else on the board's list has, except a secretary who's added when the server starts.
- An organization isn't archived while an open meeting involves it, or put on an agenda once it's archived. A meeting is *open* until it's recorded.
- Nobody is taken off the board's list, as by withdrawing their invitation, while an item of an open meeting names them. What the refusal says is only tested.
- A record replaces an open meeting whose day has come, and is never altered or removed.

These are proved too, but aren't checked at run time:
- A new record holds its meeting's attendance, and the ruling on each of its items, as they stood.
- Once a day is over, its end never moves. Nor do the board, the quorum, the year's first month or the organizations' names that it goes by.
- No change to the rules alters which year an answer was given for. One that an earlier version saved gets its year from the dates of those changes, so for that one, this assumes that the clock isn't set back behind it.
- A change to the board, the quorum, the first month or a name reaches every day that isn't over. None is dated ahead of the server's clock.
- A day that isn't over gets a new end only when the rules are saved. It then ends when it does in their zone, or at once if that has gone by.
- A *return* is when a member regains a seat or an organization is restored. Each one applies to every day that isn't over and to no other, and none is ever lost.

### Proved of a ruling
This holds for any saved data, going by the board, the rules and the names of the meeting's day. Ties and answers here are those about the item's organizations, and a tie or an interest is *late* if it stands now but didn't at the end of that day.
- The number needed is the quorum, or the item's own number if that's higher. The ruling gives the number that it used.
- An item is cleared exactly when that many members are counted. Nobody is counted twice.
- A member is counted exactly when they attend, aren't named on the item, have no tie or interest (from the day or late), and have a valid "no tie" to each organization. So silence never counts.
- A "no tie" is valid if it was their last answer by the end of the day, was about that day's name, came after any return of theirs or the organization's by then, and hasn't lapsed.
- A "no tie" lapses exactly when a year begins, unless it was given in the month before. That's by the first month that it was given under or the one that the meeting has, whichever ends it sooner. So nobody is counted beyond the year that they declared for, or on an answer that's thirteen months old or more. Finding the first month of an answer that an earlier version saved is only tested.
- An item has too few exactly when it wouldn't be cleared even if everyone who's still to be asked were counted.
- A member who attends must leave exactly when the item names them, or they had a tie or an interest at the end of the day. The ruling says which of those it is and which ties, and gives any late ones as late.
- Someone who's still to be asked is asked about just the organizations for which they have no valid "no tie".
- An organization has its name from the day. One that was added since has its present name, with "(added later)" exactly when another had the same name on the day.
- If no zone has ever been chosen, a meeting's day begins at 10:00 UTC on the day before, and ends at 12:00 UTC on the next.

### What's assumed of the clock
Two more things are proved of a meeting whose day isn't over, **as long as the server's clock is never set back:**
- It goes by the present board, quorum, first month and names, so someone who has left isn't counted.
- Once its year's form has opened, it never waits on a member whose form shows each of the item's organizations as answered.

"In time", "late" and "over" all go by that clock. If it's wrong:
- A clock that runs ahead can date a change after the day of a meeting that's still to come. Once it's put right, that meeting misses the change until a secretary saves the same person, organization or rules again. An answer that's given after a return still counts as coming after it.
- With a clock that runs behind, a change also reaches past meetings that aren't recorded, if the clock takes them to be still to come. A return then doesn't affect the answers that are dated after it.

Time zones come from the copy of the tz database that's built into the program. If the board's country changes its clocks, rebuild with a newer Stet before that takes effect. A newer copy that corrects a past date's clocks would move that day's end.

### Proved of single functions
A route that's added later wouldn't be covered by these.
- When an answer is accepted, what's saved is the tie or the "no tie" that the member sent, under the name that they were shown, and no other answer changes. Apologies are saved as they were sent.
- When a step on an interest is accepted, what's saved is the reason or the withdrawal that the member sent, and no other interest or answer changes. The meeting's title and day, and the item's title and organizations, are still the ones that their screen showed. Refusing a screen that has missed an organization's new name, or their own last step, is only tested.
- A move never loses an item or leaves it on two agendas, and one that's refused changes nothing. Records, apologies and personal interests stay as they were, and the item's interests count at its new meeting. That two moves at once take turns is up to the store, and is tested.
- A move is accepted only between two open meetings, onto one whose day isn't over. The item, and that meeting's title and day, are still as the screen showed them. The item goes last, unchanged, and all the others keep their order. That an edit that was undone still stops a move is only tested.
- The meetings that the server offers for a move are just the open ones whose day isn't over, earliest first. That the menu leaves out the item's own is only tested.
- A member's form has a question for each organization that isn't archived. One counts as answered exactly when their last answer is about its present name, was given since this year's form opened and since any return, lasts to the end of that form's year, and isn't dated after a day that has yet to end. A reminder is written from a list of just the unanswered ones. That it's the right member's list is only tested.
- A meeting's agenda has each of its own items in order, ruled on for its own day and apologies. Once it's recorded, it has just what the record holds.
- The minutes never backdate a tie or an interest: whatever someone "had declared" was saved before the day ended. A tie is given under the meeting's name for its organization, which may not be the name that the member answered about.
- Of those who attended, the minutes leave out no tie or interest, and nobody who was named or hadn't answered. They end with the ruling's figures. That's proved of which sentences are chosen. Their words, and the order of all but the last, are only tested.
- An invitation never changes the name or seat of someone who is already on the list, and nor does a new link. That they leave a secretary's role alone is only tested.
- Only its member or a secretary is given leave to read what a tie is, or the reason for an interest, and the compiler checks that no other code gives that leave. That no reply, mail or printed agenda leaks one is only tested.

### Only tested
Everything else is. That includes signing in, that a valid change is accepted, out-of-date screens, races and crashes, that a move sends no mail, that only someone with a seat can be named on an item, the list of meetings, the register and its downloads, sending reminders, what a mail says, and all that the page shows and sends, such as which names an item's form picks. Rulings and their wording are also compared with a plain model, on drawn histories with repeated, late and out-of-order answers and interests.

Secretaries are trusted to say who is on the board. One can't sign in as a member who has accepted, but could invite an address of their own under any name that's free, or change a member's name. They're also trusted with the agenda: one can take a name off an item, even their own. They can move an item off a meeting that's over but not recorded, and it's then ruled on afresh. Any secretary can demote or remove another.

## Parts
The page uses Stet's look, data table, sortable list, multi-select, searchable select, dialogs, menus, tabs, toasts, tooltips and icons. The multi-select's own way of taking typed text cuts it at each comma, so site/src/name_picker.stet takes it instead. A member's form and an agenda are lists and not data tables, since each entry has its own controls and several lines of text, and none should be out of sight on a later page.

## Putting it online
Stet's pages are experimental.

This version changes how answers are saved. Back up before it first starts, since an earlier version then refuses the data.

For a hosting service, run `stet release --verify --target x86_64-linux-gnu` and then `stet deploy docker`, which adds a Dockerfile and out/backup. Ship everything in out/, and give it these settings. `stet doc DEPLOY BACKUPS` has the rest.
- HOST=0.0.0.0 serves other machines, and PORT is 8080 by default. HOSTS lists the names that people call it by, separated by commas, such as notes.example.com or a router's nas.lan or nas.fritz.box. The server refuses any other, apart from an address or a local name such as localhost.
- STET_BEHIND_PROXY=https says that a proxy in front of it handles TLS. With no proxy, as on a local network, set it to `none`. Passwords and cookies then travel unencrypted.
- DATA is the folder that it saves in, which has to be on a disk that lasts. After the first start, set DATA_THERE=1, so that it won't start empty if that disk is missing. Back it up with `out/backup --from FOLDER --to NEW_FOLDER`, and never with cp.
- ADMIN_EMAIL and ADMIN_PASSWORD add a secretary. Use an address that's yours, since its mail can reset the password. If no secretary can sign in, a new address adds another.
- SMTP is the mail relay's HOST:PORT, and SMTP_LOGIN is user:password@HOST if it needs a login. MAIL_FROM is the sender's address, and SITE_URL is where a mail's links lead. Nobody can be invited without these, or SMTP=log, which prints each mail.
