// The places round the loop, and the order in which a cart visits them.
import json { Json }

pub type WardId = Int
pub type Place = store | ward(WardId) | pickup | washing
pub Place is Json

// A kind of place. All the wards are one stage.
pub table Stage | label: Str {
  store         | "Clean store"
  ward          | "On a ward"
  pickup        | "Soiled pickup"
  washing       | "Washing"
}

pub fn Place.stage(self) -> Stage {
  match self {
    :store => :store
    :ward(_) => :ward
    :pickup => :pickup
    :washing => :washing
  }
}

pub fn Stage.next(self) -> Stage {
  match self {
    :store => :ward
    :ward => :pickup
    :pickup => :washing
    :washing => :store
  }
}

// A cart only ever moves on by one stage.
pub fn Place.leads_to(self, other: Place) -> Bool { @stage().next() == other.stage() }

expect Place.store.leads_to(:ward(3)) and Place.washing.leads_to(:store)
expect not Place.ward(1).leads_to(:ward(2)) and not Place.pickup.leads_to(:store)
