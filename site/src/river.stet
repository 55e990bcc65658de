// The front of the line, drawn as feluccas moored opposite the dunes of the west bank.
import messages { translate }
import ../../src/board { ShownPlace }
import ./words

table Say           | text: Literal? {
  first(name: Text) | `{name} is first in line`
}

Say is translated

// This is as many as the widest screen has room for.
const most_boats = 14

pub view River(line: List<ShownPlace>, my_id: Str) {
  <div class="river">
    <Scenery/>
    <h1>
      if line.first() is some(place) {
        name = words.captain(place.listing.captain_name, place.listing.boat_name)
        <words.WithNames text={say(:first(name))}/>
      } else {
        {translate("The line is empty")}
      }
    </h1>

    // A screen reader gets all of this from the list below.
    <ol aria-hidden="true">
      for place in line[..min(line.size, most_boats)] {
        <li
          class.asked={place.offered_party is not none}
          class.away={place.away_since is not none}
          class.mine={place.standing.captain_id == my_id}
        >
          <Felucca position={place.position}/>
          <bdi>{place.listing.captain_name}</bdi>
        </li>
      }
    </ol>
  </div>
}

view Felucca(position: Int) {
  <svg viewBox="0 0 80 92">
    <path class="sail" d="M68 2 C62 28 62 50 68 71 L12 71 C28 50 46 26 68 2 Z"/>
    <path class="spar" d="M70 0 L8 75 M34 44 V79"/>
    <path class="hull" d="M2 74 Q14 80 40 80 H75 L71 90 H20 Q8 86 2 74 Z"/>
    <path class="stripe" d="M9 81 Q20 85 40 85 H73"/>
    <text x="49" y="64" text-anchor="middle">"{position}"</text>
  </svg>
}

view Scenery() {
  <svg
    class="scenery"
    viewBox="0 0 1200 180"
    preserveAspectRatio="xMaxYMax slice"
    aria-hidden="true"
  >
    <circle class="sun" cx="1135" cy="44" r="24"/>
    <path
      class="far-dune"
      d="M0 112 C160 84 300 104 470 88 S800 76 940 52 S1110 70 1200 62 V140 H0 Z"
    />
    <path class="far-dune" d="M968 52 V38 h3 a8 9 0 0 1 16 0 h3 V52 Z"/>
    <path class="near-dune" d="M0 122 C200 108 380 122 600 108 S980 84 1200 102 V140 H0 Z"/>
    <path
      class="bank"
      d="M0 128 Q60 120 130 126 T290 124 T470 125 T660 122 T850 124 T1030 120 T1200 123 V140 H0 Z"
    />
    <rect class="water" y="131" width="1200" height="49"/>
  </svg>
}
