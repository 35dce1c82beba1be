# Board Interests

This is a web app that tells a charity's board who must step out for each agenda item. Once a year, each member declares whether they have a tie, such as a job or a relative, to each organization that the charity deals with. The secretary enters the agenda. For every item, the app shows who must leave the room, who is still to be asked, and whether enough members remain to decide.

A member can also declare a personal interest in one item. The secretary can name the members whom an item concerns, move an item to another meeting, send reminders, read a register of interests, and record each meeting with wording for the minutes.

## An example
You need Stet, and Node 22.15 or later. In a fresh checkout, which has no saved data, run this:

    ADMIN_EMAIL=you@example.com ADMIN_PASSWORD=a-long-password stet run

1. Once it prints `ready`, open http://127.0.0.1:8080, and sign in with that address and password. You're the secretary.
2. Under **Organizations**, press **Add organization**, and add `Bank`.
3. Under **Board**, press **Change the rules**, and save a quorum of `1`. Then use **Invite someone** to invite `Ann` at `ann@example.com`, and `Bo` at `bo@example.com`. Each invitation is printed in the terminal, since mail isn't set up.
4. Under **Meetings**, press **New meeting**, and add one with today's date. Press **Add item**, and add `Loan`, with `Bank` as the organization involved. Its verdict is "Waiting for answers".
5. In a private window, open the link in Ann's invitation, set a password such as `a-long-password`, and sign in with it. Under **Declaration**, press **No tie**.
6. Open Bo's link there, and sign in as him in the same way. Under **Declaration**, press **I have a tie**, choose **Job**, and declare it.
7. Reload the secretary's window. Loan is now "Cleared": Ann can decide, and Bo must leave.
8. Press **Record for the minutes**, and then **Record it**. The wording for the minutes reads:

> Loan: Bo had declared a tie to Bank, and had to leave. 1 member could decide, which met the 1 needed.

## Limits that could surprise a secretary
- **Someone who's invited again is a new person.** To correct an address, take their name off any unrecorded item, withdraw the invitation, send a new one, and name them again. Enter any apologies again too.
- **A meeting can change until its day is over.** Until then a change to the board or its rules applies to it, even if the meeting itself has finished. A member can also end a tie, withdraw an interest, or tick or untick themselves over your correction, and the minutes won't show it. Nor do they show a late tie that's ended before you record.
- **Recording is final,** even on the morning of the meeting.
- **An answer on next year's form applies at once.** "No tie" in the year's last month also ends a tie for that month's meetings.
- **Nobody is told when an item is moved or removed,** and the meeting keeps no trace of it. One that's entered again has none of its personal interests.
- **Two secretaries' changes to one item's organizations aren't merged.** The second has to keep one list or the other.
- **After a renaming,** the minutes and the register's download can give an answer under a name that its member never saw. Names that only look alike, as with a Cyrillic а, count as different.
- **The register and its download leave out** archived organizations and the ties of members who have left, so download it first. A printed declaration has its personal interests only if you open their history.
- **A removed secretary's invitations still work** until you withdraw them.
- **Nobody is told when a mail is rejected.**
- **Secretaries are trusted.** No second person confirms a change to the board. A secretary can't sign in as a member who has accepted, but could invite an address of their own under any free name, rename a member, take any name off an item, move an item off a meeting that's over but not recorded, or remove another secretary.
- **The server's clock is trusted.** If it ran ahead when a person, an organization or the rules were saved, meetings before that date miss the change until it's saved again. While it runs behind, a change can reach past meetings that aren't recorded.

## What's proved, and what's only tested
`stet prove --thorough` checks the proofs, and `stet test --thorough --scripts` runs the tests, a few of which need Chromium. NOTES.md has the rules in full, and explains words such as "counted" and "late".

The three rules of the brief, which is SPEC.md, are proved:
1. **Only members can make or change their own declarations.** No change that the server can make adds to someone else's declaration, or alters or removes an answer. This is also checked as each change is saved.
2. **An organization that's added after someone answered is unanswered for them.** The calls that save answers do so only for the listed organizations that the member's request named. Without an answer, their form asks about it, and they aren't counted for an item that involves it.
3. **An item is cleared only when enough members have expressly declared no tie to every organization that it involves.** It's cleared exactly when the number needed are counted, and each of those had declared that in time, in an answer that hadn't lapsed.

These are proved too:
- **Rulings.** An agenda and a new record have the right ruling on each item: who is counted, who must leave and why, what was late, and who is still to be asked about what.
- **Lapses.** Nobody is counted beyond the year that they declared for, or on an answer from before they or the organization last came back by the meeting's day. The form asks again when an answer won't last its year.
- **The past.** Once a day is over, its end never moves, and nor do the board, the rules and the organizations' names that it goes by. A record is never altered or removed. As long as the clock is never set back, a meeting that's still to come goes by the present ones.
- **Personal interests.** Only its member declares, changes or withdraws one, and no such step is ever altered or removed.
- **The lists.** Only a secretary changes the board, its rules, the organizations, the meetings, or someone else's apologies. An organization is never deleted, given another's name, or archived while an unrecorded meeting involves it. Nobody is taken off the board's list while an item of such a meeting names them.
- **Moves.** The call that moves an item never loses it or leaves it on two agendas, and changes nothing if it's refused.
- **The minutes.** The sentences that are chosen backdate no tie or interest. They leave out none of someone who attended.
- **Privacy.** Only its member or a secretary is given leave to read what a tie is, or the reason for an interest.

The proofs take Stet's store and libraries on trust. They say nothing of a call that panics, and don't vouch for what an earlier version saved. They also rest on five things that are only tested: who is a secretary, that what a secretary enters is saved as entered, which names count as the same, when it's midnight in a time zone, and finding the year of an answer that an earlier version saved without one.

Take everything else as only tested. That includes signing in, that a valid change is accepted, races and crashes, that no reply, mail or printout leaks a tie or a reason, the words of the minutes, the register, reminders, and all that the page shows and sends. Rulings and their wording are also compared with a plain model on generated histories, and src/readme.tests follows the example above.

## The code
The server is in src/, the page is in site/, and what both use is in share/. AGENTS.md says how to work on them. These are the places to start reading:
- src/state.stet has the saved data, and src/state/ has its rules and its history by day.
- src/clearance.stet works out the verdicts, src/lapses.stet says when an answer lapses, and src/days.stet says when a day ends.
- src/access.stet says who may see and do what.
- share/wording.stet writes the minutes.

### Parts
The page uses Stet's look, data table, sortable list, multi-select, searchable select, dialogs, menus, tabs, toasts, tooltips and icons. The multi-select's own way of taking typed text cuts it at each comma, so site/src/name_picker.stet takes it instead. A member's form and an agenda are lists and not data tables, since each entry has its own controls and several lines of text, and none should be out of sight on a later page.

## Putting it online
Stet's pages are experimental.

For a hosting service, run `stet release --verify --target x86_64-linux-gnu` and then `stet deploy docker`, which adds a Dockerfile and out/backup. Ship everything in out/, and give it these settings. `stet doc DEPLOY BACKUPS` has the rest.
- HOST=0.0.0.0 serves other machines, and PORT is 8080 by default. HOSTS lists the names that people call it by, separated by commas, such as notes.example.com or a router's nas.lan or nas.fritz.box. The server refuses any other, apart from an address or a local name such as localhost.
- STET_BEHIND_PROXY=https says that a proxy in front of it handles TLS. With no proxy, as on a local network, set it to `none`. Passwords and cookies then travel unencrypted.
- DATA is the folder that it saves in, which has to be on a disk that lasts. After the first start, set DATA_THERE=1, so that it won't start empty if that disk is missing. Back it up with `out/backup --from FOLDER --to NEW_FOLDER`, and never with cp.
- ADMIN_EMAIL and ADMIN_PASSWORD add a secretary. Use an address that's yours, since its mail can reset the password. If no secretary can sign in, a new address adds another.
- SMTP is the mail relay's HOST:PORT, and SMTP_LOGIN is user:password@HOST if it needs a login. MAIL_FROM is the sender's address, and SITE_URL is where a mail's links lead. Nobody can be invited without these, or SMTP=log, which prints each mail.

### Upgrading
Back up the data before you start any newer version. A newer version opens older data, but once it has run, the older one may refuse that data, and going back then takes the backup. If a change was saved by a version that didn't keep its date, it counts as having always been so. Records stay as they are.

Time zones come from a database that's built into the program. If the board's country changes its clocks, rebuild with a newer Stet before that takes effect. A newer database that corrects a past date's clocks would move that day's end.
