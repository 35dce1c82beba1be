# Board Interests

A web app for a charity's board. Once a year, each member declares whether they have a tie to each organization that the charity deals with. A member can also declare a personal interest in one agenda item, and the secretary can name the members whom an item concerns. For every item, the app then shows who must leave the room, who is still to be asked, and whether enough members remain to decide. The secretary can move an item to another meeting, and also gets a register of interests, email reminders, and a fixed record of each meeting with wording for the minutes.

    ADMIN_EMAIL=you@example.com ADMIN_PASSWORD=a-long-password stet run --watch

Open http://127.0.0.1:8081 and sign in as that account, which is the first secretary. The first screen says what to do next. Invitations and reminders are printed in the terminal until mail is set up. That command and `stet test` need Node 22.15 or later, and a few tests need Chromium.

NOTES.md has the rules. To read the code, start with src/state.stet (the data and its rules), src/days.stet (when a day ends), src/clearance.stet (the verdicts), src/interests.stet (personal interests), src/moves.stet (moving an item) and src/access.stet (who sees what). The page is in site/, and the minutes' wording in share/wording.stet.

## Meetings that are recorded late
A meeting's day is over at midnight in the board's time zone, or with no zone, at 12:00 UTC on the next day. From then on, it goes by who was on the board, the quorum, the year's first month and the organizations' names as they stood at that moment. So does a meeting that's entered, or moved to that day, afterwards. This has two limits:
- A change that's made before the day is over still applies to the meeting, even if the meeting itself has finished.
- Changes that were saved by an earlier version of the app, which didn't keep their dates, count as having always been so, and aren't known as returns. Its records stay as they are.

## What's proved, and what's only tested
The proofs take Stet's store and libraries on trust, and say nothing of a call that panics.

### Proved of every change that the server can make
These are about changes, so they don't vouch for rows that an earlier version saved. They're also checked as each change is saved:
- Only a member of the board adds to their own declaration. Each answer has the time that it was given and the organization's name at that time, and none is ever altered or removed.
- After a member's tenth answer in a day about one organization, only a new tie is added. Counting them is only tested.
- Only its member declares, changes or withdraws a personal interest. They have a seat both then and on the day of a meeting that has the item and isn't recorded. Each step has the time that it was taken, and the meeting's title and day and the item's title at that time, and none is ever altered or removed.
- After a member's tenth step in a day on one item, only a new interest is added. Counting them is only tested.
- Only a secretary changes the board's list, its rules, the organizations, the meetings, which meeting an item is on, whom it names, or someone else's apologies. Once a meeting's day is over, only a secretary changes who attended.
- The board is never given an unknown time zone.
- An organization is never deleted, or given a name that another has. Which names count as the same is only tested.
- Nobody is given a name that someone else on the board's list has, except a secretary who's added when the server starts.
- An organization isn't archived while an open meeting involves it, or put on an agenda once it's archived.
- A record replaces an open meeting whose day has come, and is never altered or removed.

These aren't checked at run time:
- A new record holds its meeting's attendance, and the ruling on each of its items, as they stood.
- The end of a day that's over never moves. Saving the rules has any other day end when it does in their zone, or at once if that has gone by, and no other change moves it. Finding a zone's midnight is only tested.
- Once a day is over, the board, the quorum, the year's first month and the organizations' names that are kept for it never change.
- A change to any of those reaches every day that isn't over, however earlier changes were dated.
- Each time that a member regains a seat or an organization is restored, that return is kept for every day that isn't over, and for no other. None is ever lost.
- No change to any of those is dated ahead of the server's clock.

### Proved of a ruling
This is for any saved data, going by the board, the rules and the names that are kept for the meeting's day:
- The item is cleared exactly when enough members who attend have declared no tie to every organization that it involves, under that day's name, in time, and since any return of theirs or its by the end of that day, leaving out anyone who is named on it or has a personal interest in it. It has too few exactly when fewer than enough attend who aren't named and have no tie or interest. An interest here is one that stands now or stood at the end of the day, and late ties count too.
- The number given as needed is the one that the verdict used: the quorum, or the item's own number if that's higher.
- A member who attends must leave exactly when the item names them, or they had a tie or a personal interest at the end of the day. The ruling says just which of those are so, and which ties. Any other tie or interest that they have now is given as late.
- Someone who's still to be asked is asked about just those of the item's organizations for which they have no "no tie" that counts.
- Nobody who has a tie, late or not, or has never answered is counted, and nobody is counted twice.
- Nobody is counted for an item that names them, or in which they have an interest, or in which they declared one by the end of the day and hadn't withdrawn it by then.
- If no zone has ever been chosen, a meeting's day begins at exactly 10:00 UTC on the day before, and ends at 12:00 UTC on the next. A "no tie" lapses exactly when a year begins, unless it was given in the month before, so no meeting relies on one that is thirteen months old or more.

### What's assumed of the clock
It's proved that until its day is over, a meeting goes by the present board, quorum, first month and names, so someone who has left isn't counted. Once its year's form has opened, it never waits on a member whose form calls each of an item's organizations answered. **That assumes that no change to the board, its rules or an organization was saved while the server's clock had already reached the end of that day,** which holds if the clock is never set back. If a clock does run that far ahead, then once it's put right, the meeting misses that change until a secretary saves the same person, organization or rules again. An answer that's saved after a return follows it, however far ahead that's dated. If a clock runs behind, what's saved also reaches the unrecorded meetings that it takes to be still to come, and a return doesn't affect the answers that are dated after it. "In time", "late" and "over" go by that clock too.

Time zones come from the copy of the tz database that's built into the program. If the board's country changes its clocks, rebuild with a newer Stet before that takes effect. Ends are worked out from that copy, so one that corrects a past date's clocks would move that day's end.

### Proved of single functions
A route that's added later wouldn't be covered by these.
- When an answer is accepted, what's saved is the tie or the "no tie" that the member sent, under the name that they were shown, and no other answer changes. Apologies are saved as they were sent.
- When a step on an interest is accepted, what's saved is the reason or the withdrawal that the member sent. The meeting's title and day, the item's title and which organizations it involves are the ones that they sent as shown, and no other interest or answer changes. Refusing a screen that has missed an organization's new name, or their own last step, is only tested.
- A move, accepted or refused, never changes how many times any item is on the open agendas, so it loses none and leaves none on two. It changes nothing but those agendas, so every record, apology and personal interest stays as it was, and a ruling finds an interest by its item alone. One that's refused changes nothing. That two at once take turns is up to the store, and is tested.
- When a move is accepted, neither meeting is recorded, and the chosen one is another, whose day isn't over and whose title and day are the ones that were sent as shown. The item is the one that was sent as shown, and goes last, unchanged but for its count of edits and moves. All other items keep their order. That an edit adds to that count, so that one that was undone still stops a move, is only tested.
- The meetings that the server offers for a move are just the open ones whose day isn't over, earliest first. That the menu leaves out the item's own is only tested.
- A member's form has a question for each organization that isn't archived. One counts as answered exactly when their last answer is about its present name, was given since this year's form opened and since any return, and isn't dated after a day that has yet to end. The list that a reminder is written from has just the others. That those are fetched for the right member is only tested.
- A meeting's agenda has each of its own items in order, ruled on for its own day and apologies. Once it's recorded, it has just what the record holds.
- The sentences that are chosen for the minutes never backdate a tie or an interest: each that someone "had declared" is among their saved answers or steps from before the day ended. None of a ruling's ties or interests is left out, nor anyone whom it has as named or still to ask, and the last sentence has its figures. Putting each sentence into words, and the order of the rest, are only tested.
- An invitation never changes the name or seat of someone who is already on the list, and nor does a new link. That they leave a secretary's role alone is only tested.
- Only its member or a secretary is given leave to read what a tie is, or the reason for an interest, and the compiler checks that there's no other way to open one. That no reply, mail or printed agenda leaks it is only tested.

### Only tested
Everything else is. That includes signing in, that a valid change is accepted, out-of-date screens, races and crashes, that a move sends no mail, that only someone with a seat can be named on an item, the list of meetings, the register and its downloads, sending reminders, what a mail says, and all that the page shows and sends. Rulings and their wording are also compared with a plain model, on drawn histories with repeated, late and out-of-order answers and interests.

Secretaries are trusted to say who is on the board. One can't sign in as a member who has accepted, but could invite an address of their own under any name that's free, or change a member's name. They're also trusted with the agenda: one can take a name off an item, even their own, and an item that's removed and entered again has none of its interests, though one that's moved keeps them. They can move an item off a meeting that's over but not recorded, and it's then ruled on afresh. Any secretary can demote or remove another.

## Parts
The page uses Stet's look, data table, sortable list, multi-select, searchable select, dialogs, menus, tabs, toasts, tooltips and icons. A member's form and an agenda are lists and not data tables, since each entry has its own controls and several lines of text, and none should be out of sight on a later page.

## Putting it online
Stet's pages are experimental.

This version changes how personal interests are saved, the first time that it starts. Back up first, since an earlier version then refuses the data.

For a hosting service, run `stet release --verify --target x86_64-linux-gnu` and then `stet deploy docker`, which adds a Dockerfile and out/backup. Ship everything in out/, and give it these settings. `stet doc DEPLOY BACKUPS` has the rest.
- HOST=0.0.0.0 serves other machines, and PORT is 8080 by default. HOSTS lists the names that people call it by, separated by commas, such as notes.example.com or a router's nas.lan or nas.fritz.box. The server refuses any other, apart from an address or a local name such as localhost.
- STET_BEHIND_PROXY=https says that a proxy in front of it handles TLS. With no proxy, as on a local network, set it to `none`. Passwords and cookies then travel unencrypted.
- DATA is the folder that it saves in, which has to be on a disk that lasts. After the first start, set DATA_THERE=1, so that it won't start empty if that disk is missing. Back it up with `out/backup --from FOLDER --to NEW_FOLDER`, and never with cp.
- ADMIN_EMAIL and ADMIN_PASSWORD add a secretary. Use an address that's yours, since its mail can reset the password. If no secretary can sign in, a new address adds another.
- SMTP is the mail relay's HOST:PORT, and SMTP_LOGIN is user:password@HOST if it needs a login. MAIL_FROM is the sender's address, and SITE_URL is where a mail's links lead. Nobody can be invited without these, or SMTP=log, which prints each mail.
