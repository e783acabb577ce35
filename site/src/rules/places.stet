// The places round the loop, and the order in which a cart visits them.
import json { Json }

pub type WardId = Int
pub type Place = store | ward(WardId) | pickup | washing | repair(back_to: Reentry)
pub Place is Json

// Where a cart in repair will rejoin the loop. That's never on a ward.
pub type Reentry = store | pickup | washing

pub fn Reentry.place(self) -> Place {
  match self {
    :store => :store
    :pickup => :pickup
    :washing => :washing
  }
}

// A kind of place. All the wards are one stage.
pub table Stage | label: Str {
  store         | "Clean store"
  ward          | "On a ward"
  pickup        | "Soiled pickup"
  washing       | "Washing"
  repair        | "In repair"
}

pub fn Place.stage(self) -> Stage {
  match self {
    :store => :store
    :ward(_) => :ward
    :pickup => :pickup
    :washing => :washing
    :repair(_) => :repair
  }
}

pub fn Stage.next(self) -> Stage? {
  match self {
    :store => :ward
    :ward => :pickup
    :pickup => :washing
    :washing => :store
    :repair => none
  }
}

// A handover only ever moves a cart on by one stage. One that's collected from a ward can go to
// soiled pickup by way of repair.
pub fn Place.leads_to(self, other: Place) -> Bool {
  @stage().next() == other.stage() or (self is :ward(_) and other is :repair(:pickup))
}

expect Place.store.leads_to(:ward(3)) and Place.washing.leads_to(:store)
expect not Place.ward(1).leads_to(:ward(2)) and not Place.pickup.leads_to(:store)
