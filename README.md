# Next Felucca in Line

A turn-taking board for Aswan's felucca captains, in English and Arabic. Captains join one line from their phones. A steward enters each party that arrives, and the app offers it to the first captain who fits. A coach group is shared among the boats in turn, a boatload to each. A captain can step away, and keeps their place while parties pass them by. The board is public, and says why each captain ahead was skipped. A logbook keeps every move and every listing, and shows how each day's work was shared.

NOTES.md has the rules, and who may see and do what.

## Starting it

    ADMIN_EMAIL=you@example.com ADMIN_PASSWORD=a-long-password stet run --watch

Open http://127.0.0.1:8081 and sign in. An admin can do all that a steward does, so you can try it alone: add some captains under Fleet, put them in the line, and enter a party on the Board. Others create an account and are let in under People, or are invited there. `stet run` prints the mail in place of sending it. It needs Node 22.15 or later.

A captain has to keep the page open to hear of an offer, since there are no push notifications. A hidden page shows an offer in its title within 90 seconds, and buzzes once it's shown. But a phone may stop a hidden page, which then tells of nothing until it's shown again. Mail is only in English, and no native speaker has checked the Arabic yet.

## What's proved and what's tested

`stet prove` proves the rules under the next five headings. Those under the first three hold for every change that the server can save, whoever makes it.

### Proved: offers
- A party, or a boatload of a group, is offered to the first captain who fits, isn't away, hasn't declined it and holds no offer.
- Earlier parties are served first, and nobody is left waiting while a free captain could take them.
- An offer names each captain who was skipped, and their boat. It gives every reason that was true when it was made, such as "stepped away", and no other. Holding another boatload of the same group isn't a skip.
- A captain has one offer at most, and none while they're away.
- An ordinary party is never split. It has one offer at most, and once it has sailed it isn't also waiting or on a second boat.
- A boatload is as large as the boat's seats allow. But it's never less than the group's smallest boatload, and never leaves fewer than that waiting, unless it leaves nobody.
- No offer or trip is for more than its boat's seats, and an open offer never changes size.
- Nobody in a group is counted twice. Its offers never come to more people than are on the dock, and its boats never carry more than it counts as sailed.

### Proved: places in the line
- A captain only loses their place by accepting or declining their own offer, or by going ashore. So a skipped captain keeps their place, even while they're away. Entering, correcting or removing a party moves nobody.
- A captain who declines ends up last. No captain can be rid of an offer and keep their place, unless its party leaves or needs something else.
- Nobody enters the line ahead of someone who is already in it, unless a steward calls off their trip in its first 15 minutes and gives them their old place back.
- Nobody has two places, or a place while they're out.
- A listing doesn't change while its boat is in the line or out.
- Only a steward can move another captain, mark them as away or here, or change another's listing or account name.
- Only a steward can enter, correct or remove a party, or have those who declined it asked again.

### Proved: the logbook and names
- The logbook is never rewritten, and every change to the line, the offers, the trips or what a party needs adds to it.
- It has each offer with its reasons, and no offer that wasn't made. It has each listing that's changed or removed.
- It says whether a captain who lost their place accepted, declined or went ashore, and it has each place that's given back. For a group, an offer, an acceptance or a decline gives the boatload.
- It has each time that a captain in the line becomes away or stops being away, and an absence is timed from that entry. So none starts or runs out unseen.
- Each entry has its time, and calls a captain and their boat by the names that they had then. Each but an offer names the steward who acted, if one did.
- A name that's saved for an account, a captain or a boat has a letter or a digit. Which characters count as those is only tested.
- A boat's name that's saved has no direction override, U+202D or U+202E.

### Proved: each move
- When a request to join, leave, step away, return, accept, decline, come back or call off succeeds, it has made that move for that captain, and moved nobody else.
- An answer never lands on any offer but the one that the screen showed. That the other moves are refused from an out-of-date screen is only tested.
- Joining is refused just when the boat is in the line or out, answering just when there's no offer, and coming back just when the boat isn't out. Calling off is refused just when the boat isn't in a trip's first 15 minutes.
- Stepping away is refused just when the captain isn't in the line, is already away or holds an offer, and returning just when they aren't away. Neither changes the order, an open offer or a trip.
- A trip is for the offer that was accepted, and calling it off gives back the place that was given up. Accepting a boatload counts just its people as sailed, and calling it off counts just them as having left.
- A correction is refused just when the party is no longer waiting, its numbers are out of range, it leaves less than the smallest boatload on the dock, or it makes an ordinary party of a group that has had a boatload accepted.

### Proved: what the server sends to the board
- It has the whole line in order, with who is away and since when, and each party and trip with its saved reasons. For a party with no offer, it has the true reasons of every captain in the line.
- For a group, it has four counts that add up to its size, and each open boatload with its captain. It has reasons for each captain who was skipped for one of those and holds none. That they're the latest reasons is only tested.
- A party's name and note go only to stewards, and to the captains who are offered or are carrying the party, or a boatload of it. Nobody else can learn them from the board, or by trying to correct the party, and no other request reads them.
- Entering or correcting a party doesn't copy its name or note into the logbook or the app's other records, and they're dropped once the party has gone. Erasing them from the disk is only tested.

### Where the proofs stop
- They end at the server, but for one: the page never sends "Let in" until a question has had a yes. That the question names the right person is only tested, and so is the rest of the page, including what each button sends, and how it words a reason or names a captain.
- The refusals above are the dock's own. A request can also be refused for who sent it, for an out-of-date screen or for the daily limit. That a fair one gets through is only tested, and so is what a refusal says.
- That a listing or a correction is saved as it was typed is only tested. So is which party a steward's request removes or asks about again.
- Disabling an account or giving it a role can also take a captain out of the line. That it's the right captain is only tested.
- The rest of the logbook is only tested: its other entries, the day that each is filed under, reading it back, and its totals. So are the forecast in the New party form, and the names of those who declined a party.
- They trust Stet's store, and its word for who is calling and in what role. They say nothing of speed, or of a request that panics, which saves nothing.
- They're about this build's changes. In data that another release saved, a start only checks the rules about double places and offers, offers to those who are away, a group's counts, listings and names that should have gone.

### Checked or tested
Three rules are checked as each change is saved, and aren't proved:
- No listing is saved under another boat's name. Which spellings count as one name is only tested. Look-alikes such as a Cyrillic o, and other spellings such as مسؤول and مسئول, still make another name. So do words that right-to-left marks put in another order.
- No boat is listed under an account that isn't a captain's, and no account keeps its boat when it's given another role.
- A captain makes at most 500 moves a day.

Everything else is only tested, including the accounts, who sees an email address, refusing a correction from an out-of-date screen, telling a captain of an offer or a session's end, ignoring a double tap on Accept, and reading a number.

`stet test` plays scenes with several people at once, stale screens, lost replies and crashes. It plays generated days against a plain model, in which captains and a steward act and time passes, and compares the board, the reasons, the trips, the logbook and its totals. It also sends three steps at once, and expects the result of some order of them. It reads each screen, in both languages, for a captain who is named without their boat, and starts the server on the data in test/old_data, test/before_groups, test/before_away and test/twin_boats, which earlier releases saved. It ends a session under every screen, hides the page, taps Accept just after each tap that can bring it, and types generated keys into each field for a number. The scenes that measure or touch the page need Chromium. `stet test --scripts` runs the built server with 300 boats, has all but one of them step away, and shares a group of 300 among 150 more boats. slow/long_logbook.sh, which is run by hand, also reads a day of the logbook that's too long to hold in memory.

## Finding your way

| Where | What |
|-|-|
| src/fit.stet, src/dock.stet and its parts | Who fits, the size of a boatload, the line and the offers, with their claims. Start here |
| src/state.stet, src/dock_rules.stet, src/logbook_rules.stet | What's saved, and the rules that every change has to pass |
| src/names.stet, src/captains.stet | What may be the name of a captain, a boat or an account, and which boats' names count as one |
| src/access.stet, src/privacy.stet | Who may see and do what, and the proof that names stay private |
| src/board, line, parties, fleet, logbook and people.stet | What the page calls |
| src/model.tests, src/days.tests | A plain model of the dock, and the days and races that are played against it |
| src/groups.tests | A coach group's afternoon, as each person sees it |
| src/away.tests | Captains who step away and return |
| src/alerts.tests, src/taps.tests, src/numbers.tests | Sessions that end and hidden pages, double taps, and typed numbers |
| site/src/ | The page, which starts in app.stet |
| site/catalogs/ar.json | The Arabic. `stet build` lists any sentence that it lacks |

The page uses Stet's look, data tables, dialogs, menus, toasts and tooltips. It leaves out three parts that might have fitted. The line, a group's boatloads and the logbook's entries aren't data tables, since sorting them would hide the order that they show. The line isn't `sortable`, since nobody may reorder it. Languages and trips are checkboxes and not a `MultiSelect`, since there are few, and a steward can tap them without typing.

## Putting it online
Stet's pages are experimental, and so are its tables on disk, which the logbook uses. The store keeps up to 350 MB of the disk in reserve. After changing a saved type, run `stet accept`.

For a hosting service, run `stet release --verify --target x86_64-linux-gnu` and then `stet deploy docker`, which adds a Dockerfile and out/backup. Ship everything in out/, and give it these settings. `stet doc DEPLOY BACKUPS` has the rest.
- HOST=0.0.0.0 serves other machines, and PORT is 8080 by default. HOSTS lists the names that people call it by, separated by commas, such as dock.example.com or a router's nas.lan or nas.fritz.box. The server refuses any other, apart from an address or a local name such as localhost.
- STET_BEHIND_PROXY=https says that a proxy in front of it handles TLS. With no proxy, as on a local network, set it to `none`. Passwords and cookies then travel unencrypted.
- DATA is the folder that it saves in, which has to be on a disk that lasts. After the first start, set DATA_THERE=1, so that it won't start empty if that disk is missing. Back it up with `out/backup --from FOLDER --to NEW_FOLDER`, and never with cp.
- ADMIN_EMAIL and ADMIN_PASSWORD add an admin. Use an address that's yours, since its mail can reset the password. If no admin can sign in, a new address adds another. Any admin can demote or disable any other.
- SMTP is the mail relay's HOST:PORT, and SMTP_LOGIN is user:password@HOST if it needs a login. MAIL_FROM is the sender's address, and SITE_URL is where a mail's links lead.
