// Plays generated days through the real server and through a plain model of NOTES.md, and compares
// the board after every step. The model shares no code with the server.
import calls { Edit, Seen }
import server/scenarios { TestClient }
import ./account { signed_in }
import ./captains { Listing }
import ./dock { Standing }
import ./fleet { listing_for }
import ./line { names_in_line }
import ./main { play }
import ./parties { PartyDetails, holders, party_of, waiting }

// There are few of each, so that steps often meet.
type Who = omar | nour | bakri | idris
type Group = pair | crowd | french | islanders
type Nth = Int where 0 <= it <= 2

// A number is a party's position among those that are waiting.
type Step =
  | join(Who)
  | leave(Who)
  | accept(Who)
  | decline(Who)
  | come_back(Who)
  | call_off(Who)
  | arrive(Group)
  | correct(Nth, Group)
  | ask_again(Nth)
  | give_up(Nth)

fn listing_of(who: Who) -> Listing {
  match who {
    :omar => listing_for("omar", seats: 4, languages: [:french], trips: [:sunset, :sehel])
    :nour => listing_for("nour", seats: 12)
    :bakri => listing_for("bakri", seats: 10, languages: [:english, :french])
    :idris => listing_for("idris", seats: 9, trips: [:sehel])
  }
}

fn details_of(group: Group) -> PartyDetails {
  match group {
    :pair => party_of(2)
    :crowd => party_of(10)
    :french => party_of(4, [:german, :french])
    :islanders => party_of(3, trip: :sehel)
  }
}

// This is worked out by hand from the two functions above.
table suits(group: Group, who: Who) -> Bool {
  :pair      | :omar or :nour or :bakri => true
  :crowd     | :nour or :bakri          => true
  :french    | :omar or :bakri          => true
  :islanders | :omar or :idris          => true
  _          | _                        => false
}

data Waiting { group: Group, asked: Who? = none, said_no: List<Who> = [] }

// `order` has everyone who is in the line or out, so a trip that's called off just ends.
data Model { order: List<Who> = [], sailing: List<Who> = [], parties: List<Waiting> = [] }

fn Model.line(self) -> List<Who> { @order.filter(who => not @sailing.has(who)) }

fn Model.send_ashore(edit self, who: Who) {
  @order.retain(other => other != who)
  @sailing.retain(other => other != who)
  for edit party in @parties {
    if party.asked == who { party.asked = none }
  }
}

// Returns whether the step is allowed.
fn Model.apply(edit self, step: Step) -> Bool {
  match step {
    :join(who) => {
      if @order.has(who) { return false }
      @order.push(who)
    }
    :leave(who) => @send_ashore(who)
    :accept(who) => {
      @parties.remove(@parties.find_where(party => party.asked == who) else return false)
      @sailing.push(who)
    }
    :decline(who) => {
      index = @parties.find_where(party => party.asked == who) else return false
      @parties[index].said_no.push(who)
      @send_ashore(who)
      @order.push(who)
    }
    :come_back(who) => {
      if not @sailing.has(who) { return false }
      @send_ashore(who)
      @order.push(who)
    }
    :call_off(who) => @sailing.remove(@sailing.find(who) else return false)
    :arrive(group) => @parties.push(Waiting { group })
    :correct(nth, _) | :ask_again(nth) | :give_up(nth) if nth >= @parties.size => return false
    :correct(nth, group) => if group != @parties[nth].group { @parties[nth] = Waiting { group } }
    :ask_again(nth) => @parties[nth].said_no = []
    :give_up(nth) => @parties.remove(nth)
  }

  true
}

fn Model.make_offers(edit self) {
  for index in 0..@parties.size {
    party = copy @parties[index]
    if party.asked is not none { continue }
    free = @line().filter(who => not @parties.any(other => other.asked == who))
    @parties[index].asked =
      free.first_where(who => suits(party.group, who) and not party.said_no.has(who))
  }
}

// Has a steward take the step.
fn send(desk: TestClient, step: Step) {
  match step {
    :join(who) => desk.send(Server.line.join(seen(desk, who).value.captain_id))
    :leave(who) => desk.send(Server.line.leave(seen(desk, who)))
    :accept(who) => desk.send(Server.line.accept(seen(desk, who)))
    :decline(who) => desk.send(Server.line.decline(seen(desk, who)))
    :come_back(who) => desk.send(Server.line.come_back(seen(desk, who)))
    :call_off(who) => desk.send(Server.line.call_off(seen(desk, who)))
    :arrive(group) => _ = desk.send(Server.parties.add(details_of(group)))
    :correct(nth, group) => {
      edited = details_of(group)
      was = PartyDetails { ..edited, needs: waiting(desk).get(nth)?.needs else edited.needs }
      _ = desk.send(Server.parties.update(number(desk, nth), Edit.of(was, edited)))
    }
    :ask_again(nth) => desk.send(Server.parties.ask_again(number(desk, nth)))
    :give_up(nth) => desk.send(Server.parties.remove(number(desk, nth)))
  }
}

fn seen(desk: TestClient, who: Who) -> Seen<Standing> {
  captain = copy desk.send(Server.fleet.list())[Int(who)]
  Seen.of(Standing { captain_id: captain.id, whereabouts: captain.whereabouts })
}

// No party has the number 0.
fn number(desk: TestClient, nth: Int) -> Int { waiting(desk).get(nth)?.number else 0 }

test "the server agrees with a plain model, whatever happens at the dock" (steps: List<Step>)
    with scenarios {
  set_time_limit(5m)
  play(() => {
    desk = signed_in("admin")
    for who in Who.all { _ = desk.send(Server.fleet.add(listing_of(who))) }

    // Starting with a full line and some offers lets even a short day reach the later moves.
    opening: List<Step> = Who.all.map(who => Step.join(who)) + [:arrive(:crowd), :arrive(:pair)]
    var model = Model {}
    for step in opening + steps {
      if model.apply(step) {
        send(desk, step)
      } else {
        expect send(desk, step) fails e and e.kind is :invalid
      }

      model.make_offers()
      expect names_in_line() == model.line().map(who => Text(who.name))
      expect holders() == model.parties.map(party => Text(party.asked?.name else ""))
    }
  })
}
