# Reviews

## 2027-01-09, after stepping away was added (6302233)

One small bug, about boats' names. I found none in the turns, the offers, the totals or who may see what.

### Bug: two boats can be listed under names that read the same

**Input.** One captain lists "Mahmoud" with the boat `Amun`. Another lists "Mahmoud" with `Amun` followed by U+2800, the braille blank, which is often pasted as an invisible character. Both join the line. The same happens with:
- U+13441 or U+13442 at the end, which the rule for a proper name already treats as blanks, or a control character such as U+007F.
- `الكرنك` and `الکرنك`, where the second has the kaf of a Persian keyboard (U+06A9) in the middle, and `Lotus` with a Latin and a Cyrillic o (U+043E).

**The right answer.** The second listing is refused at its field, as it is with U+200B or U+3164. NOTES.md says that names count as one if they differ only in "characters that can't be seen", so that a boat can't get two places. It doesn't list letters that look alike, but rule 13 says that a reader can always tell which boat is meant.

**What it did.** Each was listed. The two Amuns and the two Karnaks each had a place in the line. In Chromium the Amuns differ only by a gap after the name, and the Karnaks not at all, in the line or among a party's skips. It takes two captains' accounts, or a steward.

### For the owner to decide

I saw each of these. README.md or NOTES.md allows it, or doesn't say.

1. **A captain can choose their party by stepping away.** Ali, who was first, stepped away while a party of 1 went to Bakri. He returned when 12 were waiting, and was offered them, with no decline counted. This is an open question in NOTES.md.
2. **A captain who holds an offer can't step away,** nor can a steward mark them away, though the ticket says that any captain in the line can. This is the other open question.
3. **A captain whose page is open in a hidden tab isn't told of an offer.** After five minutes its title still didn't say "Your turn!", and it only did once the tab was shown. Offers never time out, so the party waits. README.md only says to keep the page open.
4. **A group's card can say that a captain is keeping their place while they're out with that group.** Ali steps away, a group of 60 arrives, and he returns and accepts 4 of them. While the other boatloads are open, the card has "Skipped, and keeping their place: Ali (Ali's Star): stepped away", above his trip.
5. **A slow double tap on "I'm here" accepts a party.** Accept appears under the finger, and doesn't ask first. On a phone 360 pixels wide, a second tap after 0.3 seconds was dropped, and one after 0.7 accepted. Calling the trip off gives the place back, but takes the party off the board.
6. **A captain who accepts and at once taps "I'm back" takes the party off the board.** It counted as a trip with 12 passengers and no decline, and a steward could no longer call it off.
7. **A captain who has made 500 moves is still offered parties,** but can't accept, decline or leave. The party waits until a steward answers.
8. **A steward can list a boat of their own, and take those ahead of it out of the line.** Only the logbook shows it.
9. **Arabic digits can't be typed in "How many people", even on the Arabic page.** `٦` leaves the field empty, and `1٢` entered a party of 1. This Chromium has only English menus, so try it on a phone that's set to Arabic.
10. **Some common spellings of one name count as two boats,** such as `شاطئ` and `شاطىء`, `مسؤول` and `مسئول`, or `Ibis` and `Ibis!`.

### What I tried
- **The rules:** about 10,000 random moves on the built server, with groups, corrections, absences, calling off and several kills, against a new model written from NOTES.md. The line, the offers, every reason and the day's totals agreed.
- **Callers:** a visitor and a captain on stewards' calls, a steward on an admin's invitation, a repeated request, five answers to one offer at once, and numbers, dates and cursors at and past their limits.
- **Old data:** 1,500 trips saved by each of three earlier builds. This one opened them with the same board and totals, and went on from there.
- **Size:** 300 boats, with 150 away and 150 out. The board's reply was 3.8 MB and took 60 ms, and the page loaded in 2.5 seconds. With 450 boats and the longest names, no call that I timed took 0.2 seconds.
- **The page,** in scenes and in Chromium, in both languages: a change under an open dialog or just before a tap, double taps, a cancelled or reloaded form, outages, midnight, bad addresses and random steps.
