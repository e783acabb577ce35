import ../rules/linen { Counts }
import ../rules/scenes { hour, move, small_hospital }
import ./geometry { polar }

test "the store is at the top, and the loop runs clockwise" {
  ring = lay_out(small_hospital())
  expect [-30.0, 30.0, 80.0, 160.0, 220.0, 280.0].filter_map(
    angle => ring.place_at(polar(angle, 300.0))
  ) == [:store, :store, :ward(1), :ward(2), :pickup, :washing]
  expect ring.place_at(polar(0.0, 150.0)) is none and ring.place_at(polar(45.0, 520.0)) is none
}

test "every cart stands in its own place, clear of the others" {
  (wards, carts) = (each(1, 5, 20), each(1, 14, 70))
  var hospital = Hospital()
  for ward in 0..wards { hospital.apply(:add_ward("Ward {ward}", Counts {}), hour(0)) }
  for cart in 1..=carts {
    hospital.apply(:add_cart, hour(0))
    route = [Place.ward(cart % wards + 1), :pickup, :washing]
    for to in route[..cart % 4] { move(edit hospital, 0, cart, to, counted: Counts {}) }
  }

  ring = lay_out(hospital)
  points = ring.spots.map(spot => polar(spot.angle, spot.radius))
  expect points.size == carts
  for index, point in points {
    expect ring.place_at(point) == hospital.books.place_of(index + 1)
    for other in points[..index] {
      expect Point { x: point.x - other.x, y: point.y - other.y }.radius() > ring.cell - 0.001
    }
  }
}
