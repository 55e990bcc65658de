# Reviews

## 2027-01-09, after stepping away was added (6302233)

One small bug, about boats' names. I found none in the turns, the offers, the totals or who may see what.

### Bug: two boats can be listed under names that read the same

**Input.** One captain lists "Mahmoud" with the boat `Amun`. Another lists "Mahmoud" with `Amun` followed by U+2800, the braille blank, which is often pasted as an invisible character. Both join the line. The same happens with:
- U+13441 or U+13442 at the end, which the rule for a proper name already treats as blanks, or a control character such as U+007F.
- `الكرنك` and `الکرنك`, where the second has the kaf of a Persian keyboard (U+06A9) in the middle, and `Lotus` with a Latin and a Cyrillic o (U+043E).

**The right answer.** The second listing is refused at its field, as it is with U+200B or U+3164. NOTES.md says that names count as one if they differ only in "characters that can't be seen", so that a boat can't get two places. It doesn't list letters that look alike, but rule 13 says that a reader can always tell which boat is meant.

**What it did.** Each was listed. The two Amuns and the two Karnaks each had a place in the line. In Chromium the Amuns differ only by a gap after the name, and the Karnaks not at all, in the line or among a party's skips. It takes two captains' accounts, or a steward.

### For the owner to decide

I saw each of these. README.md or NOTES.md allows it, or doesn't say.

1. **A captain can choose their party by stepping away.** Ali, who was first, stepped away while a party of 1 went to Bakri. He returned when 12 were waiting, and was offered them, with no decline counted. This is an open question in NOTES.md.
2. **A captain who holds an offer can't step away,** nor can a steward mark them away, though the ticket says that any captain in the line can. This is the other open question.
3. **A captain whose page is open in a hidden tab isn't told of an offer.** After five minutes its title still didn't say "Your turn!", and it only did once the tab was shown. Offers never time out, so the party waits. README.md only says to keep the page open.
4. **A group's card can say that a captain is keeping their place while they're out with that group.** Ali steps away, a group of 60 arrives, and he returns and accepts 4 of them. While the other boatloads are open, the card has "Skipped, and keeping their place: Ali (Ali's Star): stepped away", above his trip.
5. **A slow double tap on "I'm here" accepts a party.** Accept appears under the finger, and doesn't ask first. On a phone 360 pixels wide, a second tap after 0.3 seconds was dropped, and one after 0.7 accepted. Calling the trip off gives the place back, but takes the party off the board.
6. **A captain who accepts and at once taps "I'm back" takes the party off the board.** It counted as a trip with 12 passengers and no decline, and a steward could no longer call it off.
7. **A captain who has made 500 moves is still offered parties,** but can't accept, decline or leave. The party waits until a steward answers.
8. **A steward can list a boat of their own, and take those ahead of it out of the line.** Only the logbook shows it.
9. **Arabic digits can't be typed in "How many people", even on the Arabic page.** `٦` leaves the field empty, and `1٢` entered a party of 1. This Chromium has only English menus, so try it on a phone that's set to Arabic.
10. **Some common spellings of one name count as two boats,** such as `شاطئ` and `شاطىء`, `مسؤول` and `مسئول`, or `Ibis` and `Ibis!`.

### What I tried
- **The rules:** about 10,000 random moves on the built server, with groups, corrections, absences, calling off and several kills, against a new model written from NOTES.md. The line, the offers, every reason and the day's totals agreed.
- **Callers:** a visitor and a captain on stewards' calls, a steward on an admin's invitation, a repeated request, five answers to one offer at once, and numbers, dates and cursors at and past their limits.
- **Old data:** 1,500 trips saved by each of three earlier builds. This one opened them with the same board and totals, and went on from there.
- **Size:** 300 boats, with 150 away and 150 out. The board's reply was 3.8 MB and took 60 ms, and the page loaded in 2.5 seconds. With 450 boats and the longest names, no call that I timed took 0.2 seconds.
- **The page,** in scenes and in Chromium, in both languages: a change under an open dialog or just before a tap, double taps, a cancelled or reloaded form, outages, midnight, bad addresses and random steps.

## 2027-01-09, a second review of the same code (6a93a6d)

This one looked where the first didn't: sessions, accounts, mail, many phones at once, and upgrades. I found one new bug, and more ways to the bug about boats' names.

### Bug 1: when a captain's session ends, the open board doesn't say so, and they miss their offers

**Input.** Omar signs in, joins the line and keeps the board open. His session then ends. That happens to everyone 30 days after they signed in, however often they've used the app since, or at once if they change their password on another device. A steward then enters a party that fits him.

**The right answer.** The page says "Your session has ended." and asks him to sign in, as the Fleet screen does in the same case. README.md tells a captain to keep the page open to hear of an offer, and he has. Offers never time out, so the party waits for a captain who thinks that his phone will tell him.

**What it did.** With no notice, the page became a visitor's board: his own card and the menu went, and "Sign in" appeared in the header. The party was offered to him, but there was no buzz, no "Your turn!" in the title, and no Accept or Decline. Only the public board's own words, such as "Offered to Omar", showed it. I saw it in a scene after 30 days, and in Chromium after a change of password, where an offer just before had buzzed.

### Bug 2: two more pairs of boats' names that read the same

This adds to the first review's bug. Refusing more blanks and look-alike letters wouldn't mend either pair.

**Input.** Four captains called Mahmoud list these boats, and join the line:
- `Lotus لوتس`, and the same two words typed with the Arabic one first. This takes no unusual character.
- `Amun`, and `numA` with U+202E, the right-to-left override, in front.

**The right answer.** The second of each pair is refused, or is drawn so that it can be told from the first. Rule 13 says that a reader can tell which boat is meant.

**What it did.** All four were listed, and each had a place. In Chromium the two Lotuses were drawn exactly alike, in the line and among a party's skips. The fourth boat read "Amun" in the line, like the third, but "numA" among the skips.

### For the owner to decide

I saw each of these. README.md or NOTES.md allows it, or doesn't say.

1. **Part of a group can be stranded beside free boats that could have carried it all.** Five boats of 10 seats are free, and a group of 25 has a smallest boatload of 8. One boat is offered 10, and the other 15 wait, with "only 10 seats" for every other boat, though 9, 8 and 8 would have done. That follows rule 17. The forecast does say that 15 would wait, but nothing suggests a lower smallest boatload.
2. **The logbook can't tell apart two stewards who share a name.** Two called Mohamed each took a captain out of the line, and both entries named just "Mohamed", with no id or address. NOTES.md says that only the logbook restrains a steward, and no screen renames an account that's in use.
3. **A slow double tap on "Let in" also lets in the next newcomer,** whose button moves under the finger. A second tap after 0.45 seconds was dropped, and one after 0.6 made a stranger a captain. The page can disable them, but can't make them a newcomer again.
4. **Admins are easy to make.** "Change role to Admin" made a newcomer one without asking, and any admin can disable the owner. An invitation to be an admin also still worked after the admin who sent it was disabled.
5. **The board's times go by the device's clock.** With that an hour fast, places, a party and an offer that were seconds old all read "1 hour ago". Stewards judge from those whether to answer for a captain.
6. **An upgrade can freeze the pages that are open.** After the one that added stepping away, a captain's page and a visitor's said "This page is out of date. Please reload it.", and kept the old board. A screen that hangs on the dock needs someone to reload it. Once the captain had dismissed the notice, his title said "Your turn!" over a card with no offer.
7. **Disabling a captain who is out ends their trip on the board.** The question mentions only the line and the fleet. The boat left "On the water" with its party aboard, and the logbook said that the captain went ashore.
8. **A captain who gets a phone can't take over the listing that a steward made.** Their own boat's name is refused as already listed. They have to give up their place and have it removed, or add a word to the name and so be listed twice.
9. **A captain can refuse a party with no decline in the totals,** by leaving the line while they hold the offer and joining again. They do go to the back, and their page has no button for it, so it takes a direct request.
10. **The fleet's search doesn't take ه for ة,** though a listing does. `نسمه` didn't find the boat `نسمة`.

### What I tried
- **Accounts:** invitations that were withdrawn, disabled or sent to odd addresses, and a steward acting on a higher one. No party's name stayed on the screen after a demotion, a disabling, or a sign-out and Back.
- **Mail,** through a relay that was down across a restart, and that refused or deferred some addresses. The good mail all arrived. A bounce shows only in the server's log.
- **Many phones:** 300 captains following the board, with 120 boats out. An offer reached a real page in under a second, and the server used 360 MB. With 60 following the logbook of a day of 600 trips, it took under a quarter of a second.
- **The logbook:** every page of a day of 316 entries, by request and by link, and both of Egypt's clock changes in 2027.
- **The page, in Chromium:** joining and accepting in Arabic over plain HTTP, a phone that can't vibrate, a touch just as an offer came or was replaced, two stewards correcting one party, odd numbers, and the longest names at 320 pixels.
- **The data:** a folder reached through a link opened the same, and one with its current journal cut in half was refused. I couldn't try a backup, since this toolchain has no out/backup to give.
