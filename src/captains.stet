// A captain, and what they list about their boat.
import json { Json }
import ./names { Name }

pub type Language =
  | arabic
  | nubian
  | english
  | french
  | german
  | spanish
  | italian
  | russian
  | chinese
  | japanese

pub type Trip =
  | short_sail
  | sunset
  | elephantine
  | botanical_garden
  | west_bank
  | nubian_village
  | sehel
  | overnight

// A form shows the message that follows each `where`.
pub type Headcount = Int where 1 <= it <= 99, "Enter a number from 1 to 99."

pub type SpokenLanguages = List<Language>
  where 1 <= it.size <= Language.all.size, "Choose at least one language."

pub type OfferedTrips = List<Trip> where 1 <= it.size <= Trip.all.size, "Choose at least one trip."

pub data Listing {
  captain_name: Name,
  boat_name: Name,
  seats: Headcount,
  languages: SpokenLanguages,
  trips: OfferedTrips,
}

// All of a listing is public, and all of it is for its captain to set.
pub Listing is Json

// `id` is the id of their account, if they have one. A steward acts for a captain who doesn't.
pub data Captain { id: Text, listing: Listing }
