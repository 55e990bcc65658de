// A plain model of NOTES.md, which src/days.tests compares the server with. It shares no code with
// the server, only the types of its replies.
import ./captains { Listing }
import ./dock { Skip }
import ./events { Event, Named, Portion }
import ./fit { Needs, Reason }
import ./helpers { group_of, listing_for, party_of }

// There are few of each, so that steps often meet.
pub type Who = omar | nour | bakri | idris
pub type Kind = pair | crowd | french | islanders | coach | minibus
pub type Nth = Int where 0 <= it <= 2
pub type By = captain | steward
pub type Pause = seven_minutes | ten_hours

// A number is a party's position among those that are waiting.
pub type Step =
  | join(Who, By)
  | leave(Who, By)
  | accept(Who, By)
  | decline(Who, By)
  | come_back(Who, By)
  | step_away(Who, By)
  | return_to_place(Who, By)
  | call_off(Who)
  | arrive(Kind)
  | correct(Nth, Kind)
  | ask_again(Nth)
  | give_up(Nth)
  | pause(Pause)

// The captain who moves, and whether they or a steward does it.
pub fn Step.mover(self) -> (Who, By)? {
  match self {
    :join(who, by) | :leave(who, by) | :come_back(who, by) => (who, by)
    :accept(who, by) | :decline(who, by) => (who, by)
    :step_away(who, by) | :return_to_place(who, by) => (who, by)
    :call_off(who) => (who, By.steward)
    else => none
  }
}

pub table Pause.minutes(self) -> Int {
  :seven_minutes => 7
  :ten_hours     => 600
}

pub fn listing_of(who: Who) -> Listing {
  match who {
    :omar => listing_for("omar", seats: 4, languages: [:french], trips: [:sunset, :sehel])
    :nour => listing_for("nour", seats: 12)
    :bakri => listing_for("bakri", seats: 10, languages: [:english, :french])
    :idris => listing_for("idris", seats: 9, trips: [:sehel])
  }
}

pub fn needs_of(kind: Kind) -> Needs {
  match kind {
    :pair => party_of(2).needs
    :crowd => party_of(10).needs
    :french => party_of(4, [:german, :french]).needs
    :islanders => party_of(3, trip: :sehel).needs
    :coach => group_of(31).needs
    :minibus => group_of(13, smallest: 5).needs
  }
}

// This is worked out by hand from the two functions above. It leaves out a group's seats.
table misfits(kind: Kind, who: Who) -> List<Reason> {
  :coach or :minibus | :idris          => [:trip_not_offered]
  :pair              | :idris          => [:trip_not_offered]
  :crowd             | :omar           => [:too_few_seats(4)]
  :crowd             | :idris          => [:too_few_seats(9), :trip_not_offered]
  :french            | :nour           => [:no_shared_language]
  :french            | :idris          => [:trip_not_offered, :no_shared_language]
  :islanders         | :nour or :bakri => [:trip_not_offered]
  _                  | _               => []
}

// Tries every number, from the boat's seats down.
fn largest_boatload(who: Who, smallest: Int, unoffered: Int) -> Int? {
  for people in reverse 1..=Int(listing_of(who).seats) {
    rest = unoffered - people
    if people >= smallest and (rest == 0 or rest >= smallest) { return people }
  }

  none
}

// `passed` has those who were skipped for it.
pub data Ask { id: Int, who: Who, people: Int, passed: List<Skip> }

pub data Waiting {
  number: Int,
  kind: Kind,
  unoffered: Int,
  asks: List<Ask> = [],
  said_no: List<Who> = [],
  sailed: Int = 0,
  left: Int = 0,
}

pub fn Waiting.ask_of(self, who: Who) -> Ask? { @asks.first_where(ask => ask.who == who) }
pub fn Waiting.is_group(self) -> Bool { @kind is :coach | :minibus }

// How many the captain would be offered, if their boat has room.
fn Waiting.load_for(self, who: Who) -> Int? {
  group = needs_of(@kind).group else return @unoffered
  largest_boatload(who, group.smallest_boatload, @unoffered)
}

fn Waiting.portion(self, ask: Ask) -> Portion? {
  if @is_group() { Portion { people: ask.people, offer_id: ask.id } } else { none }
}

// `party` is as it was when the captain accepted.
pub data Sailing { who: Who, party: Waiting, ask: Ask, minute: Int }

pub data Logged { minute: Int, day: Int, event: Event, by: By?, portion: Portion? }

// Something that counts towards a day's totals. These are kept apart from the log, which is what
// the server adds up.
pub type Deed = arrived | left | carried(Who, people: Int, ask: Int) | declined(Who) | skipped(Text)
pub data Counted { day: Int, party: Int, deed: Deed }

// `order` has everyone who is in the line or out, so a trip that's called off just ends.
pub data Model {
  ids: List<Text>,  // in the order of `Who`
  order: List<Who> = [],
  away: Map<Who, Int> = Map(),  // the minute that each stepped away
  sailing: List<Sailing> = [],
  parties: List<Waiting> = [],
  arrivals: Int = 0,
  asks: Int = 0,
  minute: Int = 0,
  log: List<Logged> = [],
  counted: List<Counted> = [],
}

// A day begins with each captain listing their own boat.
pub fn Model.new(ids: List<Text>) -> Model {
  var model = Model { ids }
  for who in Who.all {
    model.write(By.captain, :listed(model.named(who), listing_of(who)))
  }

  model
}

// Minute 0 is five to midnight in Aswan on 1 March, which is day 0. The clocks go forward as
// day 60 begins.
pub fn Model.day(self) -> Int {
  since_midnight = 23 * 60 + 55 + @minute
  (since_midnight + if since_midnight >= 60 * 1440 { 60 } else { 0 }) / 1440
}

pub fn Model.named(self, who: Who) -> Named {
  Named { id: @ids[Int(who)], name: who.name, boat_name: listing_of(who).boat_name }
}

fn Model.write(edit self, by: By?, event: Event, portion: Portion? = none) {
  @log.push(Logged { minute: @minute, day: @day(), event, by, portion })
}

fn Model.count(edit self, party: Int, deed: Deed) {
  @counted.push(Counted { day: @day(), party, deed })
}

fn Model.count_once(edit self, party: Int, deed: Deed) {
  if not @counted.has(Counted { day: @day(), party, deed }) { @count(party, deed) }
}

pub fn Model.line(self) -> List<Who> { @order.filter(who => @trip_of(who) is none) }
pub fn Model.may_call_off(self, trip: Sailing) -> Bool { @minute - trip.minute <= 15 }

pub fn Model.offer_of(self, who: Who) -> Int? {
  @parties.find_where(party => party.ask_of(who) is not none)
}

fn Model.trip_of(self, who: Who) -> Int? { @sailing.find_where(trip => trip.who == who) }

// The captains who are offered or are carrying some of the party.
pub fn Model.serving(self, number: Int) -> List<Who> {
  Who.all.filter(who => {
    @parties.any(party => party.number == number and party.ask_of(who) is not none)
      or @sailing.any(trip => trip.party.number == number and trip.who == who)
  })
}

fn Model.rivals_for(self, party: Waiting) -> List<Who> {
  @line().filter(who => party.ask_of(who) is none)
}

// Everyone who is skipped before the first captain who can take some of the party.
pub fn Model.passed_for(self, party: Waiting) -> List<Skip> {
  var passed = List<Skip>()
  for who in @rivals_for(party) {
    var reasons = misfits(party.kind, who)
    if party.load_for(who) is none { reasons.insert(0, :too_few_seats(listing_of(who).seats)) }
    if party.said_no.has(who) { reasons.push(:declined) }
    if @offer_of(who) is some(nth) { reasons.push(:answering(@parties[nth].number)) }
    if @away.has(who) { reasons.push(:stepped_away) }
    if reasons.is_empty() { break }
    boat_name = listing_of(who).boat_name
    passed.push(Skip { captain_id: @ids[Int(who)], captain_name: who.name, boat_name, reasons })
  }

  passed
}

// Returns whether the step is allowed.
pub fn Model.apply(edit self, step: Step) -> Bool {
  match step {
    :join(who, by) => {
      if @order.has(who) { return false }
      @order.push(who)
      @write(by, :joined(@named(who)))
    }
    :leave(who, by) => if @order.has(who) {
      @send_ashore(who)
      @write(by, :went_ashore(@named(who)))
    }
    :accept(who, by) => {
      nth = @offer_of(who) else return false
      party = copy @parties[nth]
      ask = party.ask_of(who) else panic("they were asked")
      @parties[nth].asks.retain(other => other != ask)
      @parties[nth].sailed += ask.people
      @parties.retain(it => it.unoffered > 0 or not it.asks.is_empty())
      @write(by, :accepted(@named(who), party.number, ask.people), portion: party.portion(ask))
      @count(party.number, :carried(who, ask.people, ask.id))
      @sailing.push(Sailing { who, party, ask, minute: @minute })
    }
    :decline(who, by) => {
      nth = @offer_of(who) else return false
      portion = @parties[nth].portion(@parties[nth].ask_of(who) else panic("they were asked"))
      @parties[nth].said_no.push(who)
      @send_ashore(who)
      @order.push(who)
      @write(by, :declined(@named(who), @parties[nth].number), portion: portion)
      @count(@parties[nth].number, :declined(who))
    }
    :come_back(who, by) => {
      if @trip_of(who) is none { return false }
      @send_ashore(who)
      @order.push(who)
      @write(by, :came_back(@named(who)))
    }
    :step_away(who, by) => {
      if not @line().has(who) or @away.has(who) or @offer_of(who) is not none { return false }
      @away[who] = @minute
      @write(by, :stepped_away(@named(who)))
    }
    :return_to_place(who, by) => {
      if @away.swap_remove(who) is none { return false }
      @write(by, :returned_to_place(@named(who)))
    }
    :call_off(who) => {
      nth = @trip_of(who) else return false
      if not @may_call_off(@sailing[nth]) { return false }
      Sailing { party, ask, .. } = @sailing.remove(nth)
      for edit it in @parties {
        if it.number != party.number { continue }
        it.sailed -= ask.people
        it.left += ask.people
      }

      @write(By.steward, :called_off(@named(who), party.number), portion: party.portion(ask))
      @counted.retain(it => it.deed != :carried(who, ask.people, ask.id))
      @count_once(party.number, :left)
    }
    :arrive(kind) => {
      @arrivals += 1
      @parties.push(Waiting { number: @arrivals, kind, unoffered: needs_of(kind).people })
      @write(By.steward, :arrived(@arrivals, needs_of(kind)))
      @count(@arrivals, :arrived)
    }
    :correct(nth, _) | :ask_again(nth) | :give_up(nth) if nth >= @parties.size => return false
    :correct(nth, kind) => if kind != @parties[nth].kind {
      gone = @parties[nth].sailed + @parties[nth].left
      unoffered = needs_of(kind).people - gone
      match needs_of(kind).group {
        some(group) => if unoffered < group.smallest_boatload { return false }
        none => if gone > 0 { return false }
      }

      @parties[nth] = Waiting { ..@parties[nth], kind, unoffered, asks: [], said_no: [] }
      @write(By.steward, :needs_changed(@parties[nth].number, needs_of(kind)))
    }
    :ask_again(nth) => {
      @parties[nth].said_no = []
      @write(By.steward, :asked_again(@parties[nth].number))
    }
    :give_up(nth) => {
      party = @parties.remove(nth)
      rest = Portion { people: party.unoffered + party.asks.sum(ask => ask.people), offer_id: none }
      @write(
        By.steward,
        :party_left(party.number),
        portion: if party.is_group() { some(rest) } else { none },
      )
      @count_once(party.number, :left)
    }
    :pause(length) => @minute += length.minutes()
  }

  @make_offers()
  true
}

// The same, for a step that was chosen when the dock was as `seen`. It's refused if the captain or
// the party that it's about has changed since.
pub fn Model.apply_late(edit self, seen: Model, step: Step) -> Bool {
  match step {
    :join(_, _) | :arrive(_) | :pause(_) => @apply(step)
    :leave(who, _) | :accept(who, _) | :decline(who, _) | :come_back(who, _) | :call_off(who) =>
      @standing(who) == seen.standing(who) and @apply(step)
    :step_away(who, _) | :return_to_place(who, _) =>
      @standing(who) == seen.standing(who) and @apply(step)
    :correct(was, kind) => {
      nth = @position_now(seen, was) else return false
      @parties[nth].kind == seen.parties[was].kind and @apply(:correct(nth, kind))
    }
    :ask_again(was) => @apply(:ask_again(@position_now(seen, was) else return false))
    :give_up(was) => @apply(:give_up(@position_now(seen, was) else return false))
  }
}

fn Model.position_now(self, seen: Model, was: Nth) -> Nth? {
  number = try seen.parties.get(was)?.number
  Nth.of(try @parties.find_where(party => party.number == number))
}

// The entry in the log that gave the captain their present offer, trip, absence or place.
fn Model.standing(self, who: Who) -> Int? {
  if not @order.has(who) { return none }
  @log.find_last_where(it => match it.event {
    :offered(captain, _, _, _) => captain == @named(who) and @offer_of(who) is not none
    :accepted(captain, _, _) => captain == @named(who) and @trip_of(who) is not none
    :stepped_away(captain) => captain == @named(who) and @away.has(who)
    :joined(captain) | :came_back(captain) | :declined(captain, _) => captain == @named(who)
    else => false
  })
}

fn Model.send_ashore(edit self, who: Who) {
  @order.retain(other => other != who)
  _ = @away.swap_remove(who)
  @sailing.retain(trip => trip.who != who)
  for edit party in @parties {
    party.unoffered += party.ask_of(who)?.people else 0
    party.asks.retain(ask => ask.who != who)
  }
}

fn Model.make_offers(edit self) {
  for nth in 0..@parties.size {
    while @parties[nth].unoffered > 0 {
      party = copy @parties[nth]
      passed = @passed_for(party)
      who = @rivals_for(party).get(passed.size) else break
      @asks += 1
      ask = Ask { id: @asks, who, people: party.load_for(who) else panic("there's room"), passed }
      @parties[nth].asks.push(ask)
      @parties[nth].unoffered -= ask.people
      event = Event.offered(@named(who), party.number, needs_of(party.kind), passed)
      @write(none, event, portion: party.portion(ask))
      for skip in passed { @count_once(party.number, :skipped(skip.captain_id)) }
    }
  }
}
