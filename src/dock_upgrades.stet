// Reading what was saved when a party had room for only one offer.
part of dock

data OfferV1 { id: Int, captain_id: Text, made: Moment, skipped: List<Skip> }

data PartyV1 {
  number: Int,
  needs: Needs,
  arrived: Moment,
  offer: OfferV1? = none,
  declined_by: List<Text> = [],
} where needs.people <= 99

pub PartyV1 is store.Row

pub Party is store.Row {
  version = 2

  fn upgrade(take old: PartyV1) -> Party {
    var offers = List<Offer>()
    if old.offer is some(offer) {
      offers.push(Offer {
        id: offer.id,
        captain_id: offer.captain_id,
        people: old.needs.people,
        made: offer.made,
        skipped: offer.skipped,
      })
    }

    Party {
      number: old.number,
      needs: old.needs,
      arrived: old.arrived,
      offers,
      declined_by: old.declined_by,
    }
  }
}

// The party always had the offer that its captain accepted.
data VoyageV1 { place: Place, party: Party, left: Moment } where party.offers.size == 1

pub VoyageV1 is store.Row

pub Voyage is store.Row {
  version = 2

  fn upgrade(take old: VoyageV1) -> Voyage {
    Voyage {
      place: old.place,
      party: old.party.number,
      needs: old.party.needs,
      offer: old.party.offers[0],
      left: old.left,
    }
  }
}
