# Next Felucca in Line

This is a web app that keeps the turns of Aswan's felucca captains, in English and Arabic. Captains join one line from their phones. A steward enters each party of visitors that arrives, and the app offers it to the first captain whose boat fits. A captain who is skipped keeps their place, and one who declines or sails goes to the back.

A coach group is shared among the boats in turn, a boatload to each. A captain can step away without losing their place. The board is public, so that it can hang on the dock, and it says why each captain was skipped. A logbook keeps every move, and shows how each day's work was shared.

NOTES.md has the rules in full, and says who may see and do what.

## Trying it

You need Stet, and Node 22.15 or later. Start the server in this folder:

    ADMIN_EMAIL=you@example.com ADMIN_PASSWORD=a-long-password stet run --watch

An admin can do all that a steward does, and a steward can act for any captain, so you can try it alone.

1. Open http://127.0.0.1:8081, press **Sign in**, and sign in with that address and password.
2. Go to **Fleet** and press **Add a captain**. Enter `Ali`, the boat `Lotus` and a passenger limit of `4`. Tick **Arabic** and **Sunset sail**, and press **List the boat**.
3. Add `Bakri` in the same way, with the boat `Ibis` and a passenger limit of `12`.
4. Press **Put in line** for Ali, and then for Bakri.
5. Go to **Board** and press **New party**. Enter `6` people, choose **Sunset sail**, and press **Find a boat**. The party's card says "Offered to Bakri", and gives the reason for the skip: "Ali (Lotus): only 4 seats".
6. Press **Accepts**, and then **Yes, accept**. Bakri is now under "On the water" with party 1, and Ali is still first in line.

At a real dock, captains answer on their own phones. Each creates an account and is let in by a steward under **People**, or is invited there. `stet run` prints the mail in place of sending it.

## Limits that you'll meet

**Offers and the board**
- A captain has to keep the page open to hear of an offer, since there are no push notifications. A hidden page shows an offer in its title, and buzzes once it's shown. A phone may stop a hidden page, which then tells of nothing until it's shown again.
- The board's "ago" times go by the device's clock, so they're wrong if that is.
- An upgrade may need the open pages to be reloaded, including a screen that hangs on the dock.
- A boat or an ordinary party has 1 to 99 people, and a group has up to 300. The languages and the trips are fixed lists.
- Each boat in turn takes as many of a group as it can. So some may be left waiting beside boats that another split would have filled, and a lower smallest boatload can then help.
- A group's card can list a captain as skipped and keeping their place after they've sailed with a later boatload of it.
- A captain can make 500 moves in a day, counting each time that they save their listing, step away or return. After that they're still offered parties, but a steward has to act for them until midnight. Stewards have no limit.

**Accounts**
- The logbook can't tell apart two stewards who share a name.
- Disabling a captain who is out ends their trip on the board.
- An invitation still works after its sender is disabled, even one to be an admin.
- A captain who gets a phone can't take over the listing that a steward made. A steward has to remove it before the captain can list that boat under its name, and they lose their place.

**Names and languages**
- Two boats can be listed under names that look the same. That takes a look-alike letter such as a Cyrillic o, another spelling such as مسئول for مسؤول, or right-to-left marks that put the words in another order. Those marks are allowed, since they often come with Arabic that's pasted.
- The fleet's search doesn't take ه for ة.
- Mail is only in English, and no native speaker has checked the Arabic yet.

## What is proved and what is only tested

`stet prove` proves these rules for every change that the server can save, whoever makes it:
- A party, or a boatload of a group, is offered to the first captain who fits, isn't away, holds no offer and hasn't declined it. Earlier parties are served first, and nobody waits while a free captain could take them.
- An offer names each captain who was skipped, with every reason that was true when it was made, and no other.
- A captain holds at most one offer. An ordinary party is never split, and is offered to one captain at a time.
- A boatload is as large as the boat's seats and the group's smallest boatload allow. No boat is offered more people than it has seats, and nobody in a group is counted twice.
- A captain loses their place only by accepting, declining or going ashore, and one who declines ends up last.
- Nobody has two places. Nobody enters the line ahead of another captain, unless a steward calls off their trip in its first 15 minutes.
- A listing doesn't change while its boat is in the line or out.
- Only a steward can move another captain, change another's listing or name, or enter, correct or remove a party.
- The logbook is never rewritten. It records each offer, each place that's lost or given back, each absence and each changed listing, with the time and the names of that moment. Each entry but an offer names the steward who acted, if one did.
- A new name for an account, a captain or a boat has a letter or a digit, and a boat's has no direction override.

It also proves these things about requests:
- When a request to join, leave, step away, return, accept, decline, come back or call off succeeds, it has made that move and moved nobody else. An answer never lands on any offer but the one that the screen showed.
- The board that the server sends has the whole line in order, and each party and trip with the reasons for its skips.
- A party's name and note go only to stewards, and to the captains who are offered it or are carrying it. They aren't copied into the logbook, and they're dropped once the party has gone.
- The page never sends "Let in" until a question has had a yes.

The server checks three more rules as it saves each change, and these aren't proved. No listing is saved under another boat's name, no boat is listed under an account that isn't a captain's, and a captain makes at most 500 moves a day.

Everything else is only tested. That includes:
- The rest of the page, such as what each button sends, how a reason is worded, the alerts, the double tap and reading a number.
- That a fair request gets through, what a refusal says, and that a move other than an answer is refused from an out-of-date screen.
- That a listing or a correction is saved as it was typed, and that the right party or captain is taken off the board when a steward removes or disables one.
- Which characters count as letters or digits, and which spellings count as one name.
- The logbook's other entries, its days, its pages and its totals, and the forecast for a new party.
- Which reasons a group's card shows for a captain who was skipped twice, and the names of those who declined.
- The accounts, who sees an email address, and erasing a party's name from the disk.

The proofs trust Stet's store, and its word for who is calling. They say nothing of speed, or of a request that panics, which saves nothing. They cover this build's changes, so only some of the rules are checked on data that another release saved.

`stet test` plays scenes with several people at once, stale screens, lost replies, crashes and earlier releases' data. It also compares generated days with a plain model. Some scenes need Chromium. `stet test --scripts` adds a run of the built server with 450 boats, and slow/long_logbook.sh, which you run by hand, reads a day that's too long to hold in memory.

## Finding your way

| Where | What |
|-|-|
| src/fit.stet, src/dock.stet and its parts | Who fits, the size of a boatload, the line and the offers, with their claims. Start here |
| src/state.stet | What's saved |
| src/state_rules.stet, src/dock_rules.stet, src/logbook_rules.stet | The rules that every change has to pass |
| src/names.stet | What may be the name of a captain, a boat or an account, and which boats' names count as one |
| src/access.stet, src/privacy.stet | Who may see and do what, and the proof that a party's name stays private |
| src/board, line, parties, fleet, logbook and people.stet | What the page calls |
| src/helpers.tests | The people, boats and parties that the tests share |
| src/model.tests, src/days.tests | A plain model of the dock, and the days and races that are played against it |
| src/groups, away, alerts, taps and numbers.tests | Scenes of coach groups, stepping away, sessions that end, double taps and typed numbers |
| site/src/ | The page, which starts in app.stet |
| site/src/words.stet, site/src/passengers.stet | What the page calls a captain or a reason, and the words that differ for a group |
| site/catalogs/ar.json | The Arabic. `stet build` lists any sentence that it lacks |

The page uses Stet's look, data tables, dialogs, menus, toasts and tooltips. It leaves out three parts that might have fitted. The line, a group's boatloads and the logbook's entries aren't data tables, since sorting them would hide the order that they show. The line isn't `sortable`, since nobody may reorder it. Languages and trips are checkboxes and not a `MultiSelect`, since there are few, and a steward can tap them without typing.

## Putting it online
Stet's pages are experimental, and so are its tables on disk, which the logbook uses. The store keeps up to 350 MB of the disk in reserve. After changing a saved type, run `stet accept`.

For a hosting service, run `stet release --verify --target x86_64-linux-gnu` and then `stet deploy docker`, which adds a Dockerfile and out/backup. Ship everything in out/, and give it these settings. `stet doc DEPLOY BACKUPS` has the rest.
- HOST=0.0.0.0 serves other machines, and PORT is 8080 by default. HOSTS lists the names that people call it by, separated by commas, such as dock.example.com or a router's nas.lan or nas.fritz.box. The server refuses any other, apart from an address or a local name such as localhost.
- STET_BEHIND_PROXY=https says that a proxy in front of it handles TLS. With no proxy, as on a local network, set it to `none`. Passwords and cookies then travel unencrypted.
- DATA is the folder that it saves in, which has to be on a disk that lasts. After the first start, set DATA_THERE=1, so that it won't start empty if that disk is missing. Back it up with `out/backup --from FOLDER --to NEW_FOLDER`, and never with cp.
- ADMIN_EMAIL and ADMIN_PASSWORD add an admin. Use an address that's yours, since its mail can reset the password. If no admin can sign in, a new address adds another. Any admin can demote or disable any other.
- SMTP is the mail relay's HOST:PORT, and SMTP_LOGIN is user:password@HOST if it needs a login. MAIL_FROM is the sender's address, and SITE_URL is where a mail's links lead.
