// The pieces that describe a party, wherever it's shown.
import icons { Icon }
import messages { translate }
import ../../src/dock { Skip }
import ../../src/fit { Needs, PartySize }
import ../../src/guests { Guests }
import ./words

table Say              | text: Literal? {
  more(count: Int)     | `{count, plural, other {# more}}`
  smallest(count: Int) | `At least {count} to a boat`
}

Say is translated

pub view NeedsLine(needs: Needs) {
  <p class="facts needs">
    <span><Icon name={icons.users}/>{words.people(needs.people)}</span>
    <span><Icon name={icons.map_pin}/>{words.trip(needs.trip)}</span>
    <span><Icon name={icons.messages_square}/>{words.wanted_languages(needs.languages)}</span>
    if needs.group is some(group) {
      <span><Icon name={icons.sailboat}/>{say(:smallest(group.smallest_boatload))}</span>
    }
  </p>
}

// What a captain is offered, or is carrying. That's `people` of the party.
pub view LoadLine(needs: Needs, people: PartySize) {
  <NeedsLine needs={Needs { ..needs, people, group: none }}/>
}

pub view GuestsLine(guests: Guests?) {
  if guests is some(known) and not (known.name.is_blank() and known.note.is_blank()) {
    <p class="guests">
      if not known.name.is_blank() { <b><bdi>{known.name}</bdi></b> }
      if not known.note.is_blank() { <bdi>{known.note}</bdi> }
    </p>
  }
}

const skips_shown = 4

// A long line can have dozens of these, so all but the first few are folded away.
pub view SkipList(title: Str, skipped: List<Skip>) {
  if not skipped.is_empty() {
    <div class="skips">
      <p class="caption">{title}</p>
      <SkipRows skipped={skipped[..min(skipped.size, skips_shown)]}/>
      if skipped.size > skips_shown {
        <details>
          <summary>{say(:more(skipped.size - skips_shown))}</summary>
          <SkipRows skipped={skipped[skips_shown..]}/>
        </details>
      }
    </div>
  }
}

view SkipRows(skipped: List<Skip>) {
  <ul>
    for skip in skipped key skip.captain_id {
      name = words.captain(skip.captain_name, skip.boat_name)
      <li><b><words.WithNames text={name}/></b> ": " <span>{words.reasons(skip.reasons)}</span></li>
    }
  </ul>
}
