// A chart of a ward's clean linen, from three days ago to two days ahead. A unit across is an hour,
// and a unit down is a hundredth of the scale.
import ../rules/days { days_between }
import ../rules/linen { Item }
import ../rules/outlook { Outlook }
import ../rules/supply { Level }
import ../words

const past = 72h
const future = 48h
const day_labels = ["3d ago", "2d ago", "1d ago", "Now", "In 1d", "In 2d"]

pub view SupplyChart(outlook: Outlook, now: Moment) {
  start = now - past
  lines = Item.all.map(item => outlook.supply(item).between(start, now + future))
  top = scale_top(lines)
  width = (past + future) / 1h

  <figure class="chart">
    <div class="scale"><span>"{top}"</span><span>"{top / 2}"</span><span>"0"</span></div>
    <svg
      viewBox="0 0 {width} 100"
      preserveAspectRatio="none"
      role="img"
      aria-label="Clean linen on {outlook.name} over time"
    >
      <rect x={past / 1h} width={future / 1h} height="100"/>
      <path class="grid" d="M 0 0 H {width} M 0 50 H {width} M 0 100 H {width}"/>
      <path class="now" d="M {past / 1h} 0 V 100"/>
      for index, item in Item.all key item {
        <polyline data-item={item} points={points(lines[index], start, top)}/>
      }
    </svg>
    <div class="days">
      for label in day_labels { <span>{label}</span> }
    </div>
    <figcaption>
      "The clean "
      <b data-item="sheets">"sheets"</b>
      " and "
      <b data-item="towels">"towels"</b>
      " thought to be on the ward. The shaded part assumes no delivery."
    </figcaption>
  </figure>
}

fn scale_top(lines: [List<Level>]) -> Int {
  highest = lines.flat_map(line => line.map(level => words.whole(level.pieces))).max() else 0
  max(1, highest.ceil_div(20)) * 20
}

fn points(levels: [Level], start: Moment, top: Int) -> Text {
  corners = levels.map(level => {
    (x, y) = (days_between(start, level.at) * 24.0, 100.0 - level.pieces * 100.0 / F64(top))
    "{x.to_fixed(1)},{y.to_fixed(1)}"
  })

  corners.join(" ")
}
