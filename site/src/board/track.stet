// The drawing of the ring itself, on which the cart cards lie.
import ../desk
import ../plans
import ../popup
import ../rules/places { Place }
import ../words
import ./geometry { Arc }
import ./ring { Sector, inner_radius, outer_radius, rim_radius }

const name_size = 25.0

// About how wide a letter is, as a share of its font's size.
const letter_width = 0.58

// Where a cart that's being dragged came from, and what it's over.
pub data Aim { from: Place, over: Place? }

type Welcome = home | allowed | chosen | barred | refusing

fn Aim.welcome_at(self, place: Place) -> Welcome {
  if place == @from { return :home }
  match (@from.leads_to(place), @over == place) {
    (true, false) => :allowed
    (true, true) => :chosen
    (false, false) => :barred
    (false, true) => :refusing
  }
}

pub view Track(sectors: [Sector], aim: Aim?) {
  <svg
    viewBox="-500 -500 1000 1000"
    role="img"
    aria-label="The loop runs clockwise from the clean store to the wards, soiled pickup and washing."
  >
    for index, sector in sectors {
      <SectorShape index={index} sector={sector} welcome={aim?.welcome_at(sector.place)}/>
    }
    <circle class="flow-line" r={inner_radius - 14.0}/>
    for step in 0..12 {
      <path
        class="flow-arrow"
        d="M -4 -7 L 4 0 L -4 7"
        transform="rotate({step * 30}) translate(0 {14.0 - inner_radius})"
      />
    }
  </svg>
}

view SectorShape(index: Int, sector: Sector, welcome: Welcome?) {
  live outlook = plans.outlook_at(sector.place)
  live detail = if @outlook is some(outlook) {
    words.time_left(outlook, desk.now)
  } else {
    desk.shown.carts_at(sector.place).size.with_noun("cart", "carts")
  }

  // A click here is only a short cut. The keys reach a ward's details through the ranking.
  <g
    class="sector"
    role="presentation"
    data-drop={welcome}
    on.click={if sector.place is :ward(id) { popup.open(:ward(id)) }}
    data-stage={sector.place.stage()}
    data-urgency={@outlook?.urgency(desk.now)}
  >
    <path class="floor" d={sector.arc.band(inner_radius, outer_radius)}/>
    <path class="rim" d={sector.arc.band(outer_radius, rim_radius)}/>
    <Label
      id={index * 2}
      arc={sector.arc}
      rise={12.0}
      size={name_size}
      text={desk.shown.name_of(sector.place)}
    />
    <Label id={index * 2 + 1} arc={sector.arc} rise={-16.0} size={19.0} text={@detail}/>
  </g>
}

// A line of text along the rim. In the lower half it runs the other way, so it's never upside down.
// It shrinks to fit a narrow sector, and past a point it's cut short.
view Label(id: Int, arc: Arc, rise: F64, size: F64, text: Str) {
  middle = (outer_radius + rim_radius) / 2.0
  is_low = 95.0 < arc.middle() < 265.0
  room = arc.length(outer_radius) / letter_width
  fitted = (room / F64(text.char_count())).clamp(size * 0.6, size)

  <path
    id="label-{id}"
    fill="none"
    d={if is_low { arc.reversed().line(middle - rise) } else { arc.line(middle + rise) }}
  />
  <text font-size={fitted} class.name={size == name_size}>
    <textPath href="#label-{id}" startOffset="50%">
      {shorten(text, (room / fitted).round().to_int_clamped(2, 200))}
    </textPath>
  </text>
}

// The end is kept, since wards' names often differ only there.
pub fn shorten(text: Str, letters: Int) -> Text {
  if text.char_count() <= letters { return text }
  kept = letters / 3
  ending = text[text.first_chars(text.char_count() - kept).size..]
  "{text.first_chars(letters - kept - 1)}…{ending}"
}

expect shorten("Surgical 2", 10) == "Surgical 2" and shorten("Surgical 2", 7) == "Surg… 2"
