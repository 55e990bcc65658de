// Plays generated days through the real server and through the model in src/model.tests.
import calls { Edit, Seen }
import json
import tasks
import time
import server/scenarios { TestClient, anonymous, move_clock }
import ./board { Board, ShownParty }
import ./dock { Standing }
import ./guests { Guests }
import ./helpers { listed, signed_in }
import ./line
import ./logbook { ShownEntry }
import ./main { play }
import ./model { By, Kind, Model, Step, Waiting, Who, listing_of, needs_of }
import ./parties { PartyDetails }
import ./tally { Tally }

// `phones` and `ids` are in the order of `Who`.
data Cast { desk: TestClient, phones: List<TestClient>, ids: List<Text>, signed_in_at: Int = 0 }

fn Cast.new() -> Cast {
  move_clock(12h + 55m)  // to where the model's time begins
  captains = Who.all.map(who => listed(listing_of(who)))
  Cast {
    desk: signed_in("admin"),
    phones: captains.map(it => copy it.0),
    ids: captains.map(it => copy it.1),
  }
}

// A session lasts 30 days, and a generated run may be longer.
fn Cast.stay_signed_in(edit self, minute: Int) {
  if minute - @signed_in_at < 25 * 24 * 60 { return }
  @desk = signed_in("admin")
  @phones = Who.all.map(who => signed_in(who.name))
  @signed_in_at = minute
}

fn Cast.id(self, who: Who) -> Text { @ids[Int(who)] }
fn Cast.board(self) -> Board { @desk.send(Server.board.show()) }

// Whoever the step says takes it.
fn Cast.actor(self, step: Step) -> TestClient {
  if step.mover() is some((who, :captain)) { @phones[Int(who)] } else { @desk }
}

// Someone who has no right to take the step: another captain, or for a steward's step, any captain.
fn Cast.meddler(self, step: Step) -> TestClient {
  match step {
    :call_off(who) => @phones[Int(who)]
    else => @phones[if step.mover() is some((:nour, _)) { 0 } else { 1 }]
  }
}

// Takes the step as someone would who is looking at this board.
fn Cast.send(self, client: TestClient, board: Board, step: Step) {
  match step {
    :join(who, _) => client.send(Server.line.join(@id(who)))
    :leave(who, _) => client.send(Server.line.leave(@seen(board, who)))
    :accept(who, _) => client.send(Server.line.accept(@seen(board, who)))
    :decline(who, _) => client.send(Server.line.decline(@seen(board, who)))
    :come_back(who, _) => client.send(Server.line.come_back(@seen(board, who)))
    :step_away(who, _) => client.send(Server.line.step_away(@seen(board, who)))
    :return_to_place(who, _) => client.send(Server.line.return_to_place(@seen(board, who)))
    :call_off(who) => client.send(Server.line.call_off(@seen(board, who)))
    :arrive(kind) =>
      _ = client.send(Server.parties.add(PartyDetails { guests: dubois, needs: needs_of(kind) }))
    :correct(nth, kind) => {
      edited = PartyDetails { guests: dubois, needs: needs_of(kind) }
      was = PartyDetails { guests: dubois, needs: board.parties.get(nth)?.needs else edited.needs }
      _ = client.send(Server.parties.update(number(board, nth), Edit.of(was, edited)))
    }
    :ask_again(nth) => client.send(Server.parties.ask_again(number(board, nth)))
    :give_up(nth) => client.send(Server.parties.remove(number(board, nth)))
    :pause(length) => move_clock(1m * length.minutes())
  }
}

const dubois = Guests { name: "Dubois" }

fn Cast.seen(self, board: Board, who: Who) -> Seen<Standing> {
  shown = board.line.map(it => copy it.standing) + board.voyages.map(it => copy it.standing)
  ashore = Standing { captain_id: @id(who), whereabouts: :ashore }
  Seen.of(shown.first_where(it => it.captain_id == @id(who)) else ashore)
}

// No party has the number 0.
fn number(board: Board, nth: Int) -> Int { board.parties.get(nth)?.number else 0 }

// `may_know` says whether the viewer may see the name of the party that these captains have.
fn check_board(board: Board, model: Model, may_know: fn([Who]) -> Bool) {
  expect board.line.map(place => copy place.listing) == model.line().map(listing_of)
  for position, who in model.line() {
    expect board.line[position].offered_party
      == model.offer_of(who).map(nth => model.parties[nth].number)
    group = model.parties.first_where(it => it.is_group() and it.ask_of(who) is not none)
    expect board.line[position].boatload == group?.ask_of(who)?.people
    expect board.line[position].away_since.map(minute_of) == model.away.get(who)
  }

  expect board.parties.size == model.parties.size
  for nth, party in model.parties {
    shown = board.parties[nth]
    expect shown.number == party.number and shown.needs == needs_of(party.kind)
    if party.is_group() {
      check_group(shown, model, party)
    } else {
      ask = party.asks.first()
      expect shown.group is none and shown.offer?.captain_name == ask.map(it => Text(it.who.name))
      expect shown.skipped == (ask?.passed else model.passed_for(party))
    }

    expect shown.declined_by == party.said_no.map(who => model.named(who))
    expect (shown.guests == dubois) == may_know(model.serving(party.number))
  }

  expect board.voyages.size == model.sailing.size
  for nth, trip in model.sailing {
    shown = board.voyages[nth]
    expect shown.captain_name == trip.who.name and shown.party == trip.party.number
    expect shown.needs == needs_of(trip.party.kind) and shown.skipped == trip.ask.passed
    expect shown.people == trip.ask.people
    expect shown.may_call_off == model.may_call_off(trip)
    expect (shown.guests == dubois) == may_know(model.serving(trip.party.number))
  }
}

fn check_group(shown: ShownParty, model: Model, party: Waiting) {
  group = shown.group else panic("it's shown as a group")
  expect shown.offer is none
  expect group.boatloads.map(it => "{it.captain_name} {it.people}")
    == party.asks.map(ask => "{ask.who.name} {ask.people}")
  expect (group.sailed, group.offered, group.waiting, group.left)
    == (party.sailed, party.asks.sum(ask => ask.people), party.unoffered, party.left)
  expect group.unable == if party.unoffered > 0 { model.passed_for(party) } else { [] }
  skips = party.asks.flat_map(ask => copy ask.passed)
  for who in Who.all {
    latest = skips.last_where(it => it.captain_name == who.name and party.ask_of(who) is none)
    expect shown.skipped.filter(it => it.captain_name == who.name)
      == if latest is some(skip) { [skip] } else { [] }
  }
}

fn minute_of(moment: Moment) -> Int {
  start = time.parse("2027-03-01T21:55:00Z") else panic("that's a time")
  (moment - start).ms() / 60_000
}

fn date_of(day: Int) -> time.Date? { time.Date.parse("2027-03-01")?.plus_days(day) }

// Reads every page of the day, and returns it oldest first.
fn Cast.entries(self, day: Int, captain_id: Text?) -> List<ShownEntry> {
  var entries = List<ShownEntry>(), before: Text? = none
  loop {
    page = @phones[0].send(Server.logbook.entries(date_of(day), captain_id, before))
    entries += page.entries
    before = page.next else return entries.reversed()
  }
}

fn Cast.check_entries(self, model: Model, day: Int) {
  (entries, logged) = (@entries(day, none), model.log.filter(it => it.day == day))
  expect entries.map(entry => copy entry.event) == logged.map(it => copy it.event)
  for nth, entry in entries {
    expect minute_of(entry.at) == logged[nth].minute and entry.portion == logged[nth].portion
    expect entry.steward
      == if logged[nth].by is some(:steward) { some(Text("Admin")) } else { none }
  }

  // A captain's own page has each entry in which their id appears at all.
  id = @id(Who.all[(day + model.log.size) % Who.all.size])
  expect @entries(day, id) == entries.filter(entry => json.encode(entry.event).contains(id))
}

fn Cast.check_totals(self, model: Model, day: Int) {
  totals = @phones[0].send(Server.logbook.summary(date_of(day))).totals
  deeds = model.counted.filter(it => it.day == day).map(it => copy it.deed)
  trips = deeds.filter_map(deed => if deed is :carried(who, people, _) {
    some((who, people))
  } else {
    none
  })

  expect totals.parties == deeds.count(deed => deed is :arrived)
  expect totals.left_without_boat == deeds.count(deed => deed is :left)
  expect totals.trips == trips.size and totals.passengers == trips.sum(trip => trip.1)
  for who in Who.all {
    idle = Tally { captain_id: @id(who), name: who.name, boat_name: listing_of(who).boat_name }
    own = trips.filter(trip => trip.0 == who)
    expect (totals.captains.first_where(it => it.captain_id == @id(who)) else idle) == Tally {
      ..idle,
      trips: own.size,
      passengers: own.sum(trip => trip.1),
      skipped: deeds.count(deed => deed == :skipped(@id(who))),
      declined: deeds.count(deed => deed == :declined(who)),
    }
  }
}

// Starting with a full line, a trip and some offers lets even a short day reach the later moves.
fn opening() -> List<Step> {
  Who.all.map(who => Step.join(who, :captain))
    + [:arrive(:french), :accept(:omar, :captain), :arrive(:crowd), :arrive(:pair)]
}

// After each step, this compares the board as the steward sees it, and as one captain does in turn.
// At the end, it compares each day of the logbook.
fn play_day(steps: [Step]) {
  play(() => {
    var cast = Cast(), board = cast.board()
    var model = Model(cast.ids)
    for count, step in opening() + steps {
      if step is not :pause(_) {
        expect cast.send(cast.meddler(step), board, step) fails e and e.kind is :forbidden
      }

      if model.apply(step) {
        cast.send(cast.actor(step), board, step)
      } else {
        expect cast.send(cast.actor(step), board, step) fails e and e.kind is :invalid
      }

      cast.stay_signed_in(model.minute)
      board = cast.board()
      check_board(board, model, _ => true)
      viewer = Who.all[count % Who.all.size]
      on_phone = cast.phones[Int(viewer)].send(Server.board.show())
      check_board(on_phone, model, holders => holders.has(viewer))
    }

    check_board(anonymous().send(Server.board.show()), model, _ => false)
    for day in 0..=model.day() {
      cast.check_entries(model, day)
      cast.check_totals(model, day)
    }
  })
}

test "the server agrees with a plain model, whatever happens at the dock" (steps: List<Step>)
    with scenarios {
  set_time_limit(5m)
  play_day(steps)
}

// Omar is out with one of a coach's boatloads, Nour and Bakri are each offered one, and 5 wait.
const coach_opening: List<Step> = [
  :give_up(0), :give_up(0), :come_back(:omar, :captain), :arrive(:coach), :accept(:omar, :captain),
]

test "the server agrees with the model while a group is being shared out" (steps: List<Step>)
    with scenarios {
  set_time_limit(5m)
  play_day(coach_opening + steps)
}

// Nour and Bakri are away, Omar is offered 4 of a coach, and the rest of it and a pair wait.
const away_opening: List<Step> = [
  :give_up(0), :give_up(0), :come_back(:omar, :captain), :step_away(:nour, :captain),
  :step_away(:bakri, :steward), :arrive(:coach), :arrive(:pair),
]

test "the server agrees with the model while captains are away" (steps: List<Step>) with scenarios {
  set_time_limit(5m)
  play_day(away_opening + steps)
}

test "the server agrees with the model on a day that fills several pages of the logbook"
    with scenarios {
  set_time_limit(5m)
  round: List<Step> = [
    :pause(:seven_minutes), :decline(:nour, :steward), :accept(:bakri, :captain), :arrive(:crowd),
    :pause(:seven_minutes), :call_off(:bakri), :ask_again(0), :accept(:nour, :captain),
    :come_back(:nour, :captain), :give_up(0), :arrive(:pair), :arrive(:french),
  ]

  play_day(List.filled(10, round).flat_map(it => copy it))
}

// ## At the same time

// Takes the steps in turn, and then sends the racers together, all from the same board. The
// replies, the board and the logbook have to be what the model gives for one order of them.
fn race(steps: [Step], racers: [Step]) {
  play(() => {
    cast = Cast()
    var seen = Model(cast.ids)
    for step in opening() + steps {
      if seen.apply(step) { cast.send(cast.actor(step), cast.board(), step) }
    }

    board = cast.board()
    simulate(only: [], () => {
      were_taken = tasks.map_index(racers.size, i => cast.is_taken(board, racers[i]))
      logged = cast.entries(0, none).map(entry => (copy entry.event, entry.steward is not none))
      model = outcomes(seen, racers, were_taken).first_where(
        it => it.log.map(one => (copy one.event, one.by is some(:steward))) == logged
      ) else panic("no order of the racers explains the replies and the logbook")
      check_board(cast.board(), model, _ => true)
    })
  })
}

fn Cast.is_taken(self, board: Board, step: Step) -> Bool {
  @send(@actor(step), board, step) catch refusal {
    expect refusal.kind is :invalid or refusal.code == "changed_elsewhere"
    return false
  }

  true
}

// The model after each order of the three racers in which just those that `were_taken` are allowed.
fn outcomes(seen: Model, racers: [Step], were_taken: [Bool]) -> List<Model> {
  orders = [[0, 1, 2], [0, 2, 1], [1, 0, 2], [1, 2, 0], [2, 0, 1], [2, 1, 0]]
  orders.filter_map(order => {
    var model = copy seen
    for i in order {
      if model.apply_late(seen, racers[i]) != were_taken[i] { return none }
    }

    some(model)
  })
}

// A race is over within a moment, so a party arrives in place of each pause.
fn timeless(step: Step) -> Step {
  if step is :pause(_) { :arrive(:pair) } else { step }
}

type FewSteps = List<Step> where it.size <= 6

test "any three steps at once have the effect of some order of them" (
  steps: FewSteps,
  a: Step,
  b: Step,
  c: Step,
) with scenarios {
  set_time_limit(5m)
  race(steps.map(timeless), [a, b, c].map(timeless))
}

// After the opening, Omar is out, Nour is offered the first party, and Bakri the second.
const rivalries: List<List<Step>> = [
  [:accept(:nour, :captain), :decline(:nour, :steward), :leave(:nour, :steward)],
  [:accept(:nour, :captain), :accept(:nour, :steward), :give_up(0)],
  [:accept(:bakri, :captain), :correct(1, :crowd), :correct(1, :islanders)],
  [:decline(:nour, :captain), :decline(:bakri, :captain), :ask_again(0)],
  [:come_back(:omar, :captain), :call_off(:omar), :arrive(:french)],
]

type Rivalry = Int where 0 <= it < rivalries.size

// Generated steps are seldom all about the same offer or trip.
test "so do three steps that are about the same offer or trip" (which: Rivalry, later: List<Kind>)
    with scenarios {
  set_time_limit(5m)
  race(later[..min(later.size, 3)].map(kind => Step.arrive(kind)), rivalries[which])
}

const coach_rivalries: List<List<Step>> = [
  [:accept(:nour, :captain), :accept(:bakri, :captain), :come_back(:omar, :captain)],
  [:accept(:nour, :captain), :decline(:bakri, :captain), :give_up(0)],
  [:accept(:bakri, :captain), :correct(0, :minibus), :call_off(:omar)],
  [:decline(:nour, :captain), :leave(:bakri, :captain), :ask_again(0)],
  [:call_off(:omar), :correct(0, :crowd), :arrive(:minibus)],
]

type CoachRivalry = Int where 0 <= it < coach_rivalries.size

test "so do three steps that are about the same group" (which: CoachRivalry) with scenarios {
  set_time_limit(5m)
  race(coach_opening, coach_rivalries[which])
}

// These start with nobody away, and with Nour's and Bakri's offers still open.
const leaving_rivalries: List<List<Step>> = [
  [:step_away(:idris, :captain), :arrive(:islanders), :step_away(:idris, :steward)],
  [:step_away(:idris, :captain), :correct(0, :islanders), :step_away(:nour, :captain)],
  [:step_away(:bakri, :captain), :give_up(1), :decline(:bakri, :steward)],
]

type LeavingRivalry = Int where 0 <= it < leaving_rivalries.size

test "so do three steps in which a captain steps away" (which: LeavingRivalry) with scenarios {
  set_time_limit(5m)
  race([], leaving_rivalries[which])
}

const returning_rivalries: List<List<Step>> = [
  [:return_to_place(:nour, :captain), :return_to_place(:bakri, :captain), :give_up(0)],
  [:return_to_place(:nour, :captain), :return_to_place(:nour, :steward), :leave(:nour, :steward)],
  [:return_to_place(:bakri, :steward), :decline(:omar, :captain), :step_away(:bakri, :captain)],
]

type ReturningRivalry = Int where 0 <= it < returning_rivalries.size

test "so do three steps in which a captain returns" (which: ReturningRivalry) with scenarios {
  set_time_limit(5m)
  race(away_opening, returning_rivalries[which])
}
