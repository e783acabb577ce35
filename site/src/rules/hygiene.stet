// What it means that a soiled cart never reaches a ward without passing through washing. This
// doesn't use the order of the stages that the code goes by, so it can't share a slip in that.
import ./places { Place }

// A cart's place is none before it's added, and after it's retired.
pub spec fn is_soiled(place: Place?) -> Bool { place is some(:ward(_)) or awaits_washing(place) }

// The workshop washes nothing, so a soiled cart is still soiled there.
spec fn awaits_washing(place: Place?) -> Bool { place is some(:pickup | :repair(:pickup)) }

// A cart in washing is neither soiled nor clean.
pub spec fn is_clean(place: Place?) -> Bool { place is some(:store | :repair(:store)) }

// Each public method of a Hospital is proved to do this to every cart, whatever the change.
pub spec fn is_hygienic_step(from: Place?, to: Place?) -> Bool {
  not is_soiled(from) or to == from or awaits_washing(to) or to is some(:washing)
}

// A trail is one cart's place after each of a run of changes. Until it's washed, a soiled cart has
// either never moved, or is at soiled pickup, or in repair on its way there. So it has reached no
// ward, not even the one that it came from, and it isn't in the clean store or off the books.
pub proof fn stays_off_wards_until_washed(trail: [Place?], last: Size) {
  require last < trail.size and is_soiled(trail[0])
  require every i in 0..last { is_hygienic_step(trail[i], trail[i + 1]) }
  require every i in 0..=last { trail[i] is not some(:washing) }
  claim awaits_washing(trail[last]) or every i in 0..=last { trail[i] == trail[0] }

  if last > 0 { stays_off_wards_until_washed(trail, last - 1) }
}
