# Notes

## Open questions
- **Should a right-to-left mark be refused in a boat's name too?** `Star Nile` with U+200F before each word is drawn exactly as `Nile Star`, and both can be listed. Only the two overrides are refused, since that mark often comes with an Arabic name that's pasted.

## Rules that always hold

### Taking turns
1. A party, or a boatload of a group, is offered to the first captain in the line who fits it, isn't away, holds no offer, and hasn't already declined that party.
2. A captain fits if the boat has room for the whole party, or for a boatload if it's a group, the captain offers their trip, and they share a language. A party that names no language suits any captain.
3. A captain who is skipped keeps their place, even while they're away. A place is only lost by accepting, declining or going ashore, and nothing that a steward does to a party moves a captain.
4. A captain who declines goes to the back.
5. A captain who joins, or comes back from a trip, goes to the back.
6. An ordinary party is never split, and is offered to one captain at a time.
7. No captain holds two offers at once.
8. No captain has two places, or a place while they're out on a trip.
9. Nobody waits while a free captain could take them, and the party that came first is served first. A captain who is away isn't free.
10. Every offer says why each captain ahead was skipped, with every reason that's true and no other. Holding another boatload of the same group isn't a skip.
11. Nobody changes a boat's listing while it's in the line or on a trip, so nobody can dodge a party that way.
12. The logbook is never rewritten, and whatever an earlier release saved still opens.

### Names
13. Captains may share a name. Wherever the board or a new logbook entry names a captain in words, a reader can tell which boat is meant.
14. A logbook entry, and an offer's list of who was skipped, keep the names of that moment, even if the boat is later renamed or removed.
15. A name that's given to a captain, a boat or an account has at least one letter or digit, in any script. Invisible characters and the tatweel don't count. Any other is refused at its field, and nothing is saved.

### Groups
A group is a party that may be split, so the rules about parties are about groups too.

16. A group has 2 to 300 people. Its smallest boatload is 1 to 99, and no more than the group. Other numbers are refused at their field.
17. A boatload is the largest number that fits the boat's seats, is at least the smallest boatload, and leaves either nobody or at least the smallest boatload without an offer. If there's none, the captain is skipped for too few seats.
18. Everyone in a group is in just one place: waiting, offered to one captain, sailed or left. These always add up to its size.
19. An open offer never changes size, and nothing that happens to one boatload affects another.
20. A correction has to leave at least the smallest boatload on the dock. Once a boatload has been accepted, the group can't become an ordinary party.

### Stepping away
21. No offer is made to a captain who is away, and nobody is away while they hold one.
22. A captain who is away keeps their place, and moves up as those ahead go. They're skipped with "stepped away", beside any other reasons that are true.
23. Being away has no time limit. It ends only when the captain returns or leaves the line.
24. Only a captain who is in the line, isn't away and holds no offer or boatload can step away, or be marked as away by a steward. Only one who is away can return. A refusal says why, and saves nothing.

### Hearing of an offer
25. A captain whose page is running and connected is told of their offer, or that they have to sign in.
26. Within a minute of a session's end, any screen that it was signed in to says so and asks for a sign-in, in its title too. A captain keeps their place and any offer. A visitor, or someone who chose to sign out, gets no notice.
27. While the browser lets it run, a hidden page's title shows within 90 seconds that an offer has come or gone, or that the session has ended.

### Taps and numbers
28. Two taps on one spot, up to 1.5 seconds apart, never accept an offer, or let in a person, that the first tap brought there. A deliberate Accept is one tap, with no question.
29. A number is saved as it was typed, or refused at its field. Every field for one reads ٠ to ٩ as well as 0 to 9, on either page, and gives a phone a keypad of digits.

### Boats' names
30. No two boats are newly listed under names that count as one, so that a boat can't get two places by being listed twice. A boat's name with a direction override (U+202D or U+202E) is refused at its field.

### Who may see and do what
| Who | Sees | Does |
|-|-|-|
| A visitor, or a newcomer who hasn't been let in | The board: the line, who is away and for how long, each party's number and needs, and why captains were skipped | Nothing |
| A captain | That, the fleet and the logbook. Also the name of the party that they're offered or are carrying, or a boatload of it, and the note about it | Lists their own boat, joins and leaves the line, steps away and returns, answers their own offer, and says when they're back |
| A steward | All of that for every party, and people's email addresses | Enters, corrects and removes parties. Lets newcomers in as captains, and invites or disables captains. Does for any captain what they could do themselves, and the logbook says who did it |
| An admin | The same | The same, and gives roles |

The board is public, so that it can hang on the dock and visitors can check it.

Only the logbook restrains a steward. They need nobody's agreement to take a captain out of the line, mark them as away, decline for them, change their listing while they're ashore, or list a boat of their own as a captain with no phone.

## Other rules that people will notice
- An offer never times out, since a flat battery shouldn't cost anyone their turn. The board shows how long it has been open, and a steward can answer for the captain or take them out of the line.
- A session ends 30 days after signing in, when the password is changed elsewhere or reset, or when the account is disabled. Someone who resets it on the page that they're signed in to is told that it's set, and is asked to sign in with it.
- A captain's Accept is dimmed, and does nothing, for 1.8 seconds if it appears just after a tap of theirs or as the page loads, and after they tap a dialog or a toast. "Let in" asks first, with the newcomer's name and address. The buttons of a question, such as that one or a steward's for a captain, work at once.
- The line carries over the night, so whoever was first at dusk is first at dawn, and whoever was away still is.
- For 15 minutes after a captain accepts, a steward may call the trip off, and the captain gets their old place back.
- A trip counts however soon the captain is back. They go to the back, and if the party or boatload is still on the dock, a steward has to enter it again, behind any others.
- A captain who declines a party isn't offered it again, unless a steward asks everyone again or changes what the party needs.
- If a party leaves, or its needs change, its offers are withdrawn and the captains keep their places. A group's smallest boatload is one of its needs, and so is being a group. The same languages in another order aren't a change.
- A captain who leaves the line gives up their place, and any offer that they hold.
- A party that nobody fits waits, and doesn't hold up those behind it. So do those of a group whom no free boat can take.
- A group's smallest boatload is 2 unless it's changed. Its size includes those who have sailed or left.
- A captain who accepts a boatload sails at once, and may be offered another when they're back. After a decline, or if the captain goes ashore, its people are shared out afresh with any who were waiting.
- The people of a boatload whose trip is called off have left, and so have those on the dock when a group is removed.
- A group has one card until nobody is on the dock. It names each captain who was skipped for an open boatload once, with their latest reasons, unless they now hold one themselves. Each boatload's own list is in the logbook, and on its trip. If some are waiting, the card also says why nobody else can take them.
- The New party form forecasts each boatload, and how many would wait. A correction has no forecast.
- A captain can make 500 moves in a day, counting each time that they save their listing, step away or return. After that a steward has to act for them until midnight. Stewards have no limit.
- A steward can list a captain who has no phone, and act for them.
- A captain is called "Mahmoud (Lotus)", whether or not anyone shares the name. The boat isn't repeated where it's already beside the name, as in the line, an offer, a trip and the fleet. The river's small boats and the list of accounts have the name alone, and so do the skips and entries that were saved without a boat.
- In Arabic a party is مجموعة, so a group is فوج, and a boatload is حمولة.
- A party's "Declined by" has the names that are in the fleet now, and leaves out a boat that has been removed.
- A name with no letter or digit that an earlier release saved goes on working, but such a listing needs a proper name when it's next edited. A party's name is optional, and needn't have a letter.
- When boats' names are compared, only their letters and digits count, and it doesn't matter where the Arabic letters stand among the rest. Names also count as one if they differ only in case, accents, vowel marks, a hamza on a letter, ة and ه, ى and ي, ک and ك, or the script of a digit. A form such as ⓝ or ² counts as its letter or digit, and a sign such as ™ doesn't count.
- Look-alikes such as a Cyrillic o, and other spellings such as مسؤول and مسئول, still make another name.
- A listing that an earlier release saved goes on working, but needs a boat's name that passes when it's next edited. So if two now count as one, one has to be renamed before either can be edited.
- A captain whose account is disabled, or is given another role, is taken out of the fleet and the line. So a steward never has a boat in the line under their own account.
- A party's name and note are dropped once none of it is on the dock or out. The logbook has only its number and needs. They can stay in the server's files for up to two days more. What a steward typed and never saved stays in their browser until they sign out or come back to it.
- The logbook has each listing as it was saved, and each boat that's removed from the fleet. A captain who did nothing else that day isn't in its totals.
- The logbook's days and times are Aswan's, whatever a device is set to.
- A captain has one row in a day's totals, with the names from the first entry that puts them there.
- In a day's totals, a trip counts on the day that it was accepted, unless it was called off. A captain counts as skipped once for each party that was offered to someone behind them.
- In a day's totals, a group is one party and each boatload is a trip. A group counts at most once as leaving without a boat, and once as skipping each captain. One that's there past midnight can count so on both days.
- The languages and the trips are fixed lists, and a boat or an ordinary party has 1 to 99 people.
- An offer isn't taken back if a captain further ahead becomes free, or returns, while it's open. A captain who returns can be offered whoever is waiting, at once.
- A captain may step away to wait for a better party, as often as they like. Only the logbook shows it.
- The fleet lists a captain who is away as in the line. A captain who holds an offer has no Step away button, and a steward has none for them.
- The logbook has each time that a captain steps away or returns. A skip for being away counts like any other, in the forecast and the day's totals.
