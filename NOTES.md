# Notes

There are no open questions. Under each subject, the numbered rules must always hold. The lines after them are the other rules that people will notice, apart from the limits that README.md gives.

## The line
1. A place is only lost by accepting, declining or going ashore. So a captain who is skipped or away keeps theirs, and moves up as those ahead go. Nothing that a steward does to a party moves a captain.
2. A captain who joins, declines, or comes back from a trip goes to the back.
3. No captain has two places, or a place while they're out on a trip.

- The line carries over the night, so whoever was first at dusk is first at dawn.
- A captain who leaves the line gives up any offer that they hold.

## Offers
4. A party, or a boatload of a group, is offered to the first captain in the line who fits it, is free, and hasn't already declined that party. A captain is free if they aren't away and hold no offer, so nobody holds two offers at once.
5. A captain fits if the boat has room for the whole party, or for a boatload if it's a group, the captain offers their trip, and they share a language. A party that names no language suits any captain.
6. An ordinary party is never split, and is offered to one captain at a time.
7. Nobody waits while a free captain could take them, and the party that came first is served first.
8. Every offer says why each captain ahead was skipped, with every reason that's true and no other. Being away is one reason, shown as "stepped away". Holding another boatload of the same group isn't a skip.

- An offer never times out, since a flat battery shouldn't cost anyone their turn. The board shows how long it has been open, and a steward can answer for the captain or take them out of the line.
- An open offer isn't taken back if a captain further ahead becomes free or returns.
- A party that no free boat fits, or the rest of such a group, doesn't hold up those behind it.
- A captain who declined a party can be offered it again once a steward asks everyone again, or changes what it needs.
- If a party leaves, or its needs change, its offers are withdrawn. Being a group is one of its needs, and so is a group's smallest boatload. The same languages in another order aren't a change.
- The New party form forecasts who would be asked. For a group, it gives each boatload and how many would wait. A correction has no forecast.

## Trips
- For 15 minutes after a captain accepts, a steward may call the trip off, and the captain gets their old place back. Its people have then left.
- A trip counts however soon the captain is back. If the party or boatload is still on the dock, a steward has to enter it again, behind any others.

## Groups
A group is a party that may be split, so the rules about parties are about groups too.

9. A group has 2 to 300 people. Its smallest boatload is 1 to 99, and no more than the group. Other numbers are refused at their field.
10. A boatload is the largest number that fits the boat's seats, is at least the smallest boatload, and leaves either nobody or at least the smallest boatload without an offer. If there's none, the captain is skipped for too few seats.
11. Everyone in a group is in just one place: waiting, offered to one captain, sailed or left. These always add up to its size.
12. An open offer never changes size, and nothing that happens to one boatload affects another.
13. A correction has to leave at least the smallest boatload on the dock. Once a boatload has been accepted, the group can't become an ordinary party.

- The smallest boatload is 2 unless it's changed.
- A captain who accepts a boatload sails at once, and may be offered another when they're back. After a decline, or if the captain goes ashore, its people are shared out afresh with any who were waiting.
- When a group is removed, those on the dock have left.
- A group has one card until nobody is on the dock. It names each captain who was skipped for an open boatload once, with their latest reasons, unless they now hold one themselves. If some are waiting, it also says why nobody else can take them. Each boatload's own list of skips is in the logbook, and on its trip.
- In Arabic a party is مجموعة, so a group is فوج, and a boatload is حمولة.

## Stepping away
14. Only a captain who is in the line, isn't away and holds no offer or boatload can step away, or be marked as away by a steward. So nobody is away while they hold an offer. Only one who is away can return. A refusal says why, and saves nothing.
15. Being away has no time limit, and lasts through the night. It ends only when the captain returns or leaves the line.

- While a captain holds an offer, neither they nor a steward is shown a button to step away.
- A captain may step away to wait for a better party, as often as they like. Only the logbook shows it.
- A captain who returns can be offered whoever is waiting, at once.
- The fleet lists a captain who is away as in the line.

## Listings
16. Nobody changes a boat's listing while it's in the line or on a trip, so nobody can dodge a party that way.

- A steward can list a captain who has no phone, and act for them.
- A captain whose account is disabled, or is given another role, is taken out of the fleet and the line. So a steward never has a boat in the line under their own account.

## Names
17. A name that's given to a captain, a boat or an account has at least one letter or digit, in any script. Invisible characters and the tatweel don't count. A boat's name also has no direction override (U+202D or U+202E), though it may have a right-to-left mark. Any other name is refused at its field, and nothing is saved.
18. No two boats are newly listed under names that count as one, so that a boat can't get two places by being listed twice.
19. Captains may share a name. Wherever the board or a new logbook entry names a captain in words, a reader can tell which boat is meant.
20. A logbook entry, and an offer's list of who was skipped, keep the names of that moment, even if the boat is later renamed or removed.

- A party's name is optional, and needn't have a letter.
- When boats' names are compared, only their letters and digits count, and it doesn't matter where the Arabic letters stand among the rest. Names also count as one if they differ only in case, accents, vowel marks, a hamza on a letter, ة and ه, ى and ي, ک and ك, or the script of a digit. A form such as ⓝ or ² counts as its letter or digit, and a sign such as ™ doesn't count.
- A name that an earlier release saved goes on working, but a listing needs names that pass when it's next edited. So if two boats' names now count as one, one has to be renamed before either can be edited.
- A captain is called "Mahmoud (Lotus)", whether or not anyone shares the name. The boat isn't repeated where it's already beside the name, as in the line, an offer, a trip and the fleet. The river's small boats and the list of accounts have the name alone, and so do the skips and entries that were saved without a boat.
- A party's "Declined by" has the names that are in the fleet now, and leaves out a boat that has been removed.

## The logbook and saved data
21. The logbook is never rewritten.
22. Whatever an earlier release saved still opens.

- The logbook has each listing as it was saved, each boat that's removed from the fleet, and each time that a captain steps away or returns.
- Its days and times are Aswan's, whatever a device is set to.
- A captain has one row in a day's totals, with the names from the first entry that puts them there. A listing that's saved or removed isn't enough to put them there.
- In the totals, a trip counts on the day that it was accepted, unless it was called off. A captain counts as skipped once for each party that was offered to someone behind them, whatever the reason.
- In the totals, a group is one party and each boatload is a trip. A group counts at most once as leaving without a boat, and once as skipping each captain. One that's there past midnight can count so on both days.
- A party's name and note are dropped once none of it is on the dock or out, and the logbook has only its number and needs. They can stay in the server's files for up to two days more. What a steward typed and never saved stays in their browser until they sign out or come back to it.

## Alerts and sessions
23. A page that's running and connected tells its captain of their offer. Once its session has ended, it says so and asks for a sign-in, whoever was signed in and on whichever screen. Both show in its title, and the session's end shows within a minute. A hidden page's title may take 90 seconds to show that an offer has come or gone, or that the session has ended.
24. A captain whose session ends keeps their place and any offer. A visitor, or someone who chose to sign out, gets no notice.

- A session ends 30 days after signing in, when the password is changed elsewhere or reset, or when the account is disabled. Someone who resets it on the page that they're signed in to is told that it's set, and is asked to sign in with it.

## Taps and numbers
25. Two taps on one spot, up to 1.5 seconds apart, never accept an offer, or let in a person, that the first tap brought there. A deliberate Accept is one tap, with no question.
26. A number is saved as it was typed, or refused at its field. Every field for one reads ٠ to ٩ as well as 0 to 9, on either page, and gives a phone a keypad of digits.

- A captain's Accept is dimmed, and does nothing, for 1.8 seconds if it appears just after a tap of theirs or as the page loads, and after they tap a dialog or a toast.
- "Let in" asks first, with the newcomer's name and address. The buttons of a question, such as that one or a steward's for a captain, work at once.

## Who may see and do what
27. Nobody sees or does more than this table gives them.

| Who | Sees | Does |
|-|-|-|
| A visitor, or a newcomer who hasn't been let in | The board: the line, who is away and for how long, each party's number and needs, and why captains were skipped | Nothing |
| A captain | That, the fleet and the logbook. Also the name of the party that they're offered or are carrying, or a boatload of it, and the note about it | Lists their own boat, joins and leaves the line, steps away and returns, answers their own offer, and says when they're back |
| A steward | All of that for every party, and people's email addresses | Enters, corrects and removes parties. Lets newcomers in as captains, and invites or disables captains. Does for any captain what they could do themselves, and the logbook says who did it |
| An admin | The same | The same, and gives roles |

- Only the logbook restrains a steward. They need nobody's agreement to take a captain out of the line, mark them as away, decline for them, change their listing while they're ashore, or list a boat of their own as a captain with no phone.
