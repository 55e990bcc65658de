// The words that differ between an ordinary party and a group, side by side. A screen says whom it
// means with a `Passengers`, and leaves the choice to this file.
import icons { Icon }
import messages { translate }
import ../../src/fit { Needs }
import ./words

// An ordinary party, or some or all of a group's people.
pub type Passengers = party(number: Int) | group(number: Int, people: Int)

// `of_group` is how many are meant, and is none for an ordinary party.
pub fn Passengers.new(number: Int, of_group: Int?) -> Passengers {
  people = of_group else return :party(number)
  :group(number, people)
}

pub fn Passengers.some_of(number: Int, needs: Needs, people: Int) -> Passengers {
  if needs.group is none { :party(number) } else { :group(number, people) }
}

pub fn Passengers.all_of(number: Int, needs: Needs) -> Passengers {
  Passengers.some_of(number, needs, needs.people)
}

table Say                                         | text: Literal? {
  party(number: Int)                              | `Party {number}`
  group(number: Int)                              | `Group {number}`
  boatload(people: Int, group: Int)               | `{people, plural, one {# person} other {# people}} of group {group}`
  badge(party: Int)                               | `Offered party {party}`
  badge_boatload(boatload: Text)                  | `Offered {boatload}`
  your_turn(party: Int)                           | `Your turn! Will you take party {party}?`
  your_turn_boatload(boatload: Text)              | `Your turn! Will you take {boatload}?`
  sailing(party: Int)                             | `You're out with party {party}`
  sailing_boatload(boatload: Text)                | `You're out with {boatload}`
  gets_place_back(name: Text)                     | `The party is taken off the board, and {name} gets their old place back.`
  boatload_leaves(name: Text, boatload: Text)     | `{boatload} will count as having left, and {name} gets their old place back.`
  arrived(party: Int)                             | `Party {party} arrived`
  group_arrived(group: Int)                       | `Group {group} arrived`
  needs_changed(party: Int)                       | `The needs of party {party} were corrected`
  group_changed(group: Int)                       | `The needs of group {group} were corrected`
  party_left(party: Int)                          | `Party {party} left without a boat`
  rest_left(boatload: Text)                       | `{boatload} left without a boat`
  offered(name: Text, party: Int)                 | `Party {party} was offered to {name}`
  offered_boatload(name: Text, boatload: Text)    | `{name} was offered {boatload}`
  accepted(name: Text, party: Int)                | `{name} accepted party {party}`
  accepted_boatload(name: Text, boatload: Text)   | `{name} accepted {boatload}`
  declined(name: Text, party: Int)                | `{name} declined party {party}, and went to the back`
  declined_boatload(name: Text, boatload: Text)   | `{name} declined {boatload}, and went to the back`
  called_off(name: Text, party: Int)              | `Party {party} never sailed, so {name} got their place back`
  called_off_boatload(name: Text, boatload: Text) | `{boatload} never sailed, so {name} got their place back`
}

Say is translated

fn boatload(people: Int, group: Int) -> Text { say(:boatload(people, group)) }

// ## On the board

pub fn Passengers.title(self) -> Text {
  match self {
    :party(number) => say(:party(number))
    :group(number, _) => say(:group(number))
  }
}

// Goes beside the captain who holds the offer.
pub fn Passengers.offer_badge(self) -> Text {
  match self {
    :party(number) => say(:badge(number))
    :group(number, people) => say(:badge_boatload(boatload(people, number)))
  }
}

pub fn Passengers.your_turn(self) -> Text {
  match self {
    :party(number) => say(:your_turn(number))
    :group(number, people) => say(:your_turn_boatload(boatload(people, number)))
  }
}

pub fn Passengers.your_trip(self) -> Text {
  match self {
    :party(number) => say(:sailing(number))
    :group(number, people) => say(:sailing_boatload(boatload(people, number)))
  }
}

// Who is on a boat that carries that many people.
pub view Aboard(passengers: Passengers, people: Int) {
  match passengers {
    :party(number) => {
      <span>{say(:party(number))}</span>
      <span><Icon name={icons.users}/>{words.people(people)}</span>
    }
    :group(number, _) => <span><Icon name={icons.users}/>{boatload(people, number)}</span>
  }
}

// ## In a steward's menus and questions

pub fn Passengers.removal_detail(self) -> Text {
  match self {
    :party(_) => translate("They'll be taken off the board. No captain loses their place.")
    :group(_, _) => translate(
      "Those on the dock will be taken off the board. Boats that are out aren't affected, and no captain loses their place."
    )
  }
}

pub fn Passengers.call_off_label(self) -> Text {
  match self {
    :party(_) => translate("The party never sailed")
    :group(_, _) => translate("This boatload never sailed")
  }
}

pub fn Passengers.call_off_detail(self, captain: Text) -> Text {
  match self {
    :party(_) => say(:gets_place_back(captain))
    :group(number, people) => say(:boatload_leaves(captain, boatload(people, number)))
  }
}

// ## In the logbook

pub fn Passengers.arrived(self) -> Text {
  match self {
    :party(number) => say(:arrived(number))
    :group(number, _) => say(:group_arrived(number))
  }
}

pub fn Passengers.needs_changed(self) -> Text {
  match self {
    :party(number) => say(:needs_changed(number))
    :group(number, _) => say(:group_changed(number))
  }
}

pub fn Passengers.left(self) -> Text {
  match self {
    :party(number) => say(:party_left(number))
    :group(number, people) => say(:rest_left(boatload(people, number)))
  }
}

pub fn Passengers.offered_to(self, captain: Text) -> Text {
  match self {
    :party(number) => say(:offered(captain, number))
    :group(number, people) => say(:offered_boatload(captain, boatload(people, number)))
  }
}

pub fn Passengers.accepted_by(self, captain: Text) -> Text {
  match self {
    :party(number) => say(:accepted(captain, number))
    :group(number, people) => say(:accepted_boatload(captain, boatload(people, number)))
  }
}

pub fn Passengers.declined_by(self, captain: Text) -> Text {
  match self {
    :party(number) => say(:declined(captain, number))
    :group(number, people) => say(:declined_boatload(captain, boatload(people, number)))
  }
}

pub fn Passengers.called_off(self, captain: Text) -> Text {
  match self {
    :party(number) => say(:called_off(captain, number))
    :group(number, people) => say(:called_off_boatload(captain, boatload(people, number)))
  }
}
