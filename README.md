# Next Felucca in Line

A turn-taking board for Aswan's felucca captains, in English and Arabic. Captains join one line from their phones. A steward enters each party that arrives, and the app offers it to the first captain who fits. The board is public, and says why each captain ahead was skipped. A logbook keeps every move, and shows how each day's work was shared.

NOTES.md has the rules, and who may see and do what.

## Starting it

    ADMIN_EMAIL=you@example.com ADMIN_PASSWORD=a-long-password stet run --watch

Open http://127.0.0.1:8081 and sign in. An admin can do all that a steward does, so you can try it alone: add some captains under Fleet, put them in the line, and enter a party on the Board. Others create an account and are let in under People, or are invited there. `stet run` prints the mail in place of sending it. It needs Node 22.15 or later.

A captain has to keep the page open to hear of an offer, since there are no push notifications. Mail is only in English, and no native speaker has checked the Arabic yet.

## What's proved and what's tested

`stet prove` proves these of the dock's own moves, for any line and any parties:
- A party is offered to the first captain who fits, hasn't declined it and isn't answering another. Earlier parties are served first.
- Making offers, or entering, correcting or removing a party, never changes the line. So a skipped captain keeps their place.
- An offer lists each captain who was ahead, with a reason. The function that works out the reasons never gives a false one.
- A captain who joins, declines or comes back ends up last, and everyone else stays in order.
- A party has one offer at most, and so has a captain. Nobody has two places, or a place while they're out.

That each button and mutation makes the right move is only tested. But these are proved of every mutation:
- No party is left waiting while a free captain could take it.
- Nobody enters the line ahead of someone who is already in it, unless a steward gives them back the place that they sailed from.
- Only a steward can move another captain, change another's listing, or add a party or change its needs.

It's also proved that the only function that can read a party's name and note gives them just to stewards, and to the captain who is offered or is carrying the party. That no reply gives them away otherwise is tested.

These are checked as each change is saved, and aren't proved: the logbook is never rewritten, every change at the dock adds to it, a listing doesn't change while its boat is in the line or out, only a steward writes a party's name, and the name is dropped once the party has gone.

Everything else is only tested, including the whole page, the accounts, and the logbook's wording and totals. `stet test` plays scenes with several people at once, stale screens, lost replies and crashes, and compares the server with a plain model on generated days. `stet test --scripts` also runs the built server with 300 boats.

## Finding your way

| Where | What |
|-|-|
| src/fit.stet, src/dock.stet and its parts | Who fits, the line and the offers, with their claims. Start here |
| src/state.stet, src/dock_rules.stet | What's saved, and the rules that every change has to pass |
| src/access.stet | Who may see and do what |
| src/board, line, parties, fleet, logbook and people.stet | What the page calls |
| site/src/ | The page, which starts in app.stet |
| site/catalogs/ar.json | The Arabic. `stet build` lists any sentence that it lacks |

The page uses Stet's look, data tables, dialogs, menus, toasts and tooltips. It leaves out three parts that might have fitted. The line and the logbook's entries aren't data tables, since sorting them would hide the one thing that they show. The line isn't `sortable`, since nobody may reorder it. Languages and trips are checkboxes and not a `MultiSelect`, since there are few, and a steward can tap them without typing.

## Putting it online
Stet's pages are experimental, and so are its tables on disk, which the logbook uses. The store keeps up to 350 MB of the disk in reserve. After changing a saved type, run `stet accept`.

For a hosting service, run `stet release --verify --target x86_64-linux-gnu` and then `stet deploy docker`, which adds a Dockerfile and out/backup. Ship everything in out/, and give it these settings. `stet doc DEPLOY BACKUPS` has the rest.
- HOST=0.0.0.0 serves other machines, and PORT is 8080 by default. HOSTS lists the names that people call it by, separated by commas, such as dock.example.com or a router's nas.lan or nas.fritz.box. The server refuses any other, apart from an address or a local name such as localhost.
- STET_BEHIND_PROXY=https says that a proxy in front of it handles TLS. With no proxy, as on a local network, set it to `none`. Passwords and cookies then travel unencrypted.
- DATA is the folder that it saves in, which has to be on a disk that lasts. After the first start, set DATA_THERE=1, so that it won't start empty if that disk is missing. Back it up with `out/backup --from FOLDER --to NEW_FOLDER`, and never with cp.
- ADMIN_EMAIL and ADMIN_PASSWORD add an admin. Use an address that's yours, since its mail can reset the password. If no admin can sign in, a new address adds another. Any admin can demote or disable any other.
- SMTP is the mail relay's HOST:PORT, and SMTP_LOGIN is user:password@HOST if it needs a login. MAIL_FROM is the sender's address, and SITE_URL is where a mail's links lead.
