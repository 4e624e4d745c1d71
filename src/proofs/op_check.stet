// Why checked ops stay sound as more is defined.
part of op_check

pub spec fn Listing.joined(self, other: Listing) -> Listing {
  Listing {
    ops: @ops + other.ops,
    positions: @positions + other.positions,
    ready: @ready + other.ready,
  }
}

pub proof fn stays_sound<Body: Owned>(
  listing: Listing,
  before: Dispatcher<Body>,
  known: Dispatcher<Body>,
) {
  require listing.is_sound(before), known.has_ids_of(before)
  claim listing.is_sound(known)
}

pub proof fn joined_is_sound<Body: Owned>(a: Listing, b: Listing, known: Dispatcher<Body>) {
  require a.is_sound(known), b.is_sound(known)
  claim a.joined(b).is_sound(known)
}
