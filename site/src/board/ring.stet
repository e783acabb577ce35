// Lays the places out round the ring, and the carts out in them. Carts stand in lanes and columns,
// and a place gets more columns when it's crowded.
import ../rules/books { CartNumber }
import ../rules/hospital { Hospital }
import ../rules/places { Place }
import ./geometry { Arc, Point, chord }

// Carts stand between the inner and the outer radius, and the labels go from there to the rim.
pub const inner_radius = 200.0
pub const outer_radius = 424.0
pub const rim_radius = 496.0

pub data Sector { key place: Place, arc: Arc }
pub data Spot { key cart: CartNumber, angle: F64, radius: F64 }

// Spots are at least `cell` apart, so cards with that diagonal never overlap.
pub data Ring { sectors: List<Sector>, spots: List<Spot>, cell: F64 }

type Queue { place: Place, carts: List<CartNumber>, fewest_columns: Int }

fn Queue.columns(self, lanes: Int) -> Int { max(@fewest_columns, @carts.size.ceil_div(lanes)) }

pub fn lay_out(hospital: Hospital) -> Ring {
  queues = queues_of(hospital)
  lanes = [2, 3, 4, 5, 6].min_by(count => -cell_size(queues, count)) else panic("there are choices")
  column = column_angle(queues, lanes)

  var ring = Ring { sectors: [], spots: [], cell: cell_size(queues, lanes) }
  var from = -column * F64(queues[0].columns(lanes)) / 2.0
  for queue in queues {
    arc = Arc { from, to: from + column * F64(queue.columns(lanes)) }
    ring.sectors.push(Sector { place: queue.place, arc })

    // The cart that has waited longest is nearest to the next stage.
    for turn, cart in queue.carts {
      angle = arc.to - column * (F64(turn / lanes) + 0.5)
      radius = outer_radius - lane_width(lanes) * (F64(turn % lanes) + 0.5)
      ring.spots.push(Spot { cart, angle, radius })
    }

    from = arc.to
  }

  // A card that kept its place in the document keeps its focus, and can glide to its new spot.
  ring.spots.sort_by(spot => spot.cart)
  ring
}

fn queues_of(hospital: Hospital) -> List<Queue> {
  wards = hospital.open_wards().map(id => Place.ward(id))
  ([Place.store] + wards + [Place.pickup, :washing]).map(place => {
    fewest_columns = match place {
      :store | :washing => 3
      :pickup => 2
      :ward(_) => (6 / wards.size).clamp(1, 3)
      :repair(_) => panic("the workshop isn't on the ring")
    }

    Queue { place, carts: hospital.carts_at(place), fewest_columns }
  })
}

fn lane_width(lanes: Int) -> F64 { (outer_radius - inner_radius) / F64(lanes) }

fn column_angle(queues: [Queue], lanes: Int) -> F64 {
  360.0 / F64(queues.sum(queue => queue.columns(lanes)))
}

fn cell_size(queues: [Queue], lanes: Int) -> F64 {
  width = lane_width(lanes)
  min(width, chord(column_angle(queues, lanes), inner_radius + width / 2.0))
}

pub fn Ring.place_at(self, point: Point) -> Place? {
  if not (inner_radius <= point.radius() <= rim_radius) { return none }
  @sectors.first_where(sector => sector.arc.has(point.angle()))?.place
}
