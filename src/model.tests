// A plain model of NOTES.md, which src/days.tests compares the server with. It shares no code with
// the server, only the types of its replies.
import ./captains { Listing }
import ./dock { Skip }
import ./events { Event, Named }
import ./fit { Needs, Reason }
import ./fleet { listing_for }
import ./parties { party_of }

// There are few of each, so that steps often meet.
pub type Who = omar | nour | bakri | idris
pub type Group = pair | crowd | french | islanders
pub type Nth = Int where 0 <= it <= 2
pub type By = captain | steward
pub type Pause = seven_minutes | ten_hours

// A number is a party's position among those that are waiting.
pub type Step =
  | join(Who, By)
  | leave(Who, By)
  | accept(Who, By)
  | decline(Who, By)
  | come_back(Who, By)
  | call_off(Who)
  | arrive(Group)
  | correct(Nth, Group)
  | ask_again(Nth)
  | give_up(Nth)
  | pause(Pause)

// The captain who moves, and whether they or a steward does it.
pub fn Step.mover(self) -> (Who, By)? {
  match self {
    :join(who, by) | :leave(who, by) | :come_back(who, by) => (who, by)
    :accept(who, by) | :decline(who, by) => (who, by)
    :call_off(who) => (who, By.steward)
    else => none
  }
}

pub table Pause.minutes(self) -> Int {
  :seven_minutes => 7
  :ten_hours     => 600
}

pub fn listing_of(who: Who) -> Listing {
  match who {
    :omar => listing_for("omar", seats: 4, languages: [:french], trips: [:sunset, :sehel])
    :nour => listing_for("nour", seats: 12)
    :bakri => listing_for("bakri", seats: 10, languages: [:english, :french])
    :idris => listing_for("idris", seats: 9, trips: [:sehel])
  }
}

pub fn needs_of(group: Group) -> Needs {
  match group {
    :pair => party_of(2).needs
    :crowd => party_of(10).needs
    :french => party_of(4, [:german, :french]).needs
    :islanders => party_of(3, trip: :sehel).needs
  }
}

// This is worked out by hand from the two functions above.
table misfits(group: Group, who: Who) -> List<Reason> {
  :pair      | :idris          => [:trip_not_offered]
  :crowd     | :omar           => [:too_few_seats(4)]
  :crowd     | :idris          => [:too_few_seats(9), :trip_not_offered]
  :french    | :nour           => [:no_shared_language]
  :french    | :idris          => [:trip_not_offered, :no_shared_language]
  :islanders | :nour or :bakri => [:trip_not_offered]
  _          | _               => []
}

// `passed` has those who were ahead of the captain who is `asked`.
pub data Waiting {
  number: Int,
  group: Group,
  asked: Who? = none,
  passed: List<Skip> = [],
  said_no: List<Who> = [],
}

pub data Sailing { who: Who, party: Waiting, minute: Int }

pub data Logged { minute: Int, day: Int, event: Event, by: By? }

// Something that counts towards a day's totals. These are kept apart from the log, which is what
// the server adds up.
pub type Deed = arrived | left | carried(Who, people: Int) | declined(Who) | skipped(Text)
pub data Counted { day: Int, party: Int, deed: Deed }

// `order` has everyone who is in the line or out, so a trip that's called off just ends.
pub data Model {
  ids: List<Text>,  // in the order of `Who`
  order: List<Who> = [],
  sailing: List<Sailing> = [],
  parties: List<Waiting> = [],
  arrivals: Int = 0,
  minute: Int = 0,
  log: List<Logged> = [],
  counted: List<Counted> = [],
}

// A day begins with each captain listing their own boat.
pub fn Model.new(ids: List<Text>) -> Model {
  var model = Model { ids }
  for who in Who.all {
    model.write(By.captain, :listed(model.named(who), listing_of(who)))
  }

  model
}

// Minute 0 is five to midnight in Aswan on 1 March, which is day 0. The clocks go forward as
// day 60 begins.
pub fn Model.day(self) -> Int {
  since_midnight = 23 * 60 + 55 + @minute
  (since_midnight + if since_midnight >= 60 * 1440 { 60 } else { 0 }) / 1440
}

pub fn Model.named(self, who: Who) -> Named {
  Named { id: @ids[Int(who)], name: who.name, boat_name: listing_of(who).boat_name }
}

fn Model.write(edit self, by: By?, event: Event) {
  @log.push(Logged { minute: @minute, day: @day(), event, by })
}

fn Model.count(edit self, party: Int, deed: Deed) {
  @counted.push(Counted { day: @day(), party, deed })
}

pub fn Model.line(self) -> List<Who> { @order.filter(who => @trip_of(who) is none) }
pub fn Model.may_call_off(self, trip: Sailing) -> Bool { @minute - trip.minute <= 15 }
pub fn Model.offer_of(self, who: Who) -> Int? { @parties.find_where(party => party.asked == who) }
fn Model.trip_of(self, who: Who) -> Int? { @sailing.find_where(trip => trip.who == who) }

// Everyone in the line who is ahead of the first captain who can take the party.
pub fn Model.passed_for(self, party: Waiting) -> List<Skip> {
  var passed = List<Skip>()
  for who in @line() {
    var reasons = misfits(party.group, who)
    if party.said_no.has(who) { reasons.push(:declined) }
    if @offer_of(who) is some(nth) { reasons.push(:answering(@parties[nth].number)) }
    if reasons.is_empty() { break }
    boat_name = listing_of(who).boat_name
    passed.push(Skip { captain_id: @ids[Int(who)], captain_name: who.name, boat_name, reasons })
  }

  passed
}

// Returns whether the step is allowed.
pub fn Model.apply(edit self, step: Step) -> Bool {
  match step {
    :join(who, by) => {
      if @order.has(who) { return false }
      @order.push(who)
      @write(by, :joined(@named(who)))
    }
    :leave(who, by) => if @order.has(who) {
      @send_ashore(who)
      @write(by, :went_ashore(@named(who)))
    }
    :accept(who, by) => {
      party = @parties.remove(@offer_of(who) else return false)
      people = needs_of(party.group).people
      @write(by, :accepted(@named(who), party.number, people))
      @count(party.number, :carried(who, people))
      @sailing.push(Sailing { who, party, minute: @minute })
    }
    :decline(who, by) => {
      nth = @offer_of(who) else return false
      @parties[nth].said_no.push(who)
      @send_ashore(who)
      @order.push(who)
      @write(by, :declined(@named(who), @parties[nth].number))
      @count(@parties[nth].number, :declined(who))
    }
    :come_back(who, by) => {
      if @trip_of(who) is none { return false }
      @send_ashore(who)
      @order.push(who)
      @write(by, :came_back(@named(who)))
    }
    :call_off(who) => {
      nth = @trip_of(who) else return false
      if not @may_call_off(@sailing[nth]) { return false }
      number = @sailing.remove(nth).party.number
      @write(By.steward, :called_off(@named(who), number))
      @counted.retain(it => it.party != number or it.deed is not :carried(_, _))
      @count(number, :left)
    }
    :arrive(group) => {
      @arrivals += 1
      @parties.push(Waiting { number: @arrivals, group })
      @write(By.steward, :arrived(@arrivals, needs_of(group)))
      @count(@arrivals, :arrived)
    }
    :correct(nth, _) | :ask_again(nth) | :give_up(nth) if nth >= @parties.size => return false
    :correct(nth, group) => if group != @parties[nth].group {
      @parties[nth] = Waiting { number: @parties[nth].number, group }
      @write(By.steward, :needs_changed(@parties[nth].number, needs_of(group)))
    }
    :ask_again(nth) => {
      @parties[nth].said_no = []
      @write(By.steward, :asked_again(@parties[nth].number))
    }
    :give_up(nth) => {
      number = @parties.remove(nth).number
      @write(By.steward, :party_left(number))
      @count(number, :left)
    }
    :pause(length) => @minute += length.minutes()
  }

  @make_offers()
  true
}

// The same, for a step that was chosen when the dock was as `seen`. It's refused if the captain or
// the party that it's about has changed since.
pub fn Model.apply_late(edit self, seen: Model, step: Step) -> Bool {
  match step {
    :join(_, _) | :arrive(_) | :pause(_) => @apply(step)
    :leave(who, _) | :accept(who, _) | :decline(who, _) | :come_back(who, _) | :call_off(who) =>
      @standing(who) == seen.standing(who) and @apply(step)
    :correct(was, group) => {
      nth = @position_now(seen, was) else return false
      @parties[nth].group == seen.parties[was].group and @apply(:correct(nth, group))
    }
    :ask_again(was) => @apply(:ask_again(@position_now(seen, was) else return false))
    :give_up(was) => @apply(:give_up(@position_now(seen, was) else return false))
  }
}

fn Model.position_now(self, seen: Model, was: Nth) -> Nth? {
  number = try seen.parties.get(was)?.number
  Nth.of(try @parties.find_where(party => party.number == number))
}

// The entry in the log that gave the captain their present offer, trip or place.
fn Model.standing(self, who: Who) -> Int? {
  if not @order.has(who) { return none }
  @log.find_last_where(it => match it.event {
    :offered(captain, _, _, _) => captain == @named(who) and @offer_of(who) is not none
    :accepted(captain, _, _) => captain == @named(who) and @trip_of(who) is not none
    :joined(captain) | :came_back(captain) | :declined(captain, _) => captain == @named(who)
    else => false
  })
}

fn Model.send_ashore(edit self, who: Who) {
  @order.retain(other => other != who)
  @sailing.retain(trip => trip.who != who)
  if @offer_of(who) is some(nth) { @parties[nth].asked = none }
}

fn Model.make_offers(edit self) {
  for nth in 0..@parties.size {
    if @parties[nth].asked is not none { continue }
    passed = @passed_for(@parties[nth])
    who = @line().get(passed.size) else continue
    party = Waiting { ..@parties[nth], asked: who, passed }
    @parties[nth] = party
    @write(none, :offered(@named(who), party.number, needs_of(party.group), passed))
    for skip in passed {
      skipped = Counted { day: @day(), party: party.number, deed: :skipped(skip.captain_id) }
      if not @counted.has(skipped) { @counted.push(skipped) }
    }
  }
}
