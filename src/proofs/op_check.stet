// Why checked ops stay sound as more is defined.
part of op_check

pub spec fn Listing.joined(self, other: Listing) -> Listing {
  Listing {
    ops: @ops + other.ops,
    positions: @positions + other.positions,
    ready: @ready + other.ready,
  }
}

spec fn Listing.has_part(self, part: Listing, start: Int) -> Bool {
  start >= 0
    and part.positions.size == part.ops.size
    and part.ready.size == part.ops.size
    and start + part.ops.size <= min(@ops.size, min(@positions.size, @ready.size))
    and every at in start..start + part.ops.size {
      @ops[at] == part.ops[at - start]
        and @positions[at] == part.positions[at - start]
        and @ready[at] == part.ready[at - start]
    }
}

proof fn op_stays_sound<Body: Owned>(
  part: Listing,
  before: Dispatcher<Body>,
  whole: Listing,
  known: Dispatcher<Body>,
  start: Int,
  at: Int,
) {
  require part.is_sound(before),
    whole.has_part(part, start),
    known.has_ids_of(before),
    0 <= at < part.ops.size
  claim whole.is_sound_at(known, start + at)

  prove part.is_sound_at(before, at) by { unfold part.is_sound(before) }
  prove every op: Op { has_its_ids(known, op) or not has_its_ids(before, op) }
  prove whole.ops[start + at] == part.ops[at] and whole.ready[start + at] == part.ready[at]

  unfold part.is_sound_at(before, at)
  unfold whole.is_sound_at(known, start + at)
}

pub proof fn stays_sound<Body: Owned>(
  listing: Listing,
  before: Dispatcher<Body>,
  known: Dispatcher<Body>,
) {
  require listing.is_sound(before), known.has_ids_of(before)
  claim listing.is_sound(known)

  prove every at in 0..listing.ops.size { listing.is_sound_at(known, at) } by {
    op_stays_sound(listing, before, listing, known, 0, at)
  }
}

pub proof fn joined_is_sound<Body: Owned>(a: Listing, b: Listing, known: Dispatcher<Body>) {
  require a.is_sound(known), b.is_sound(known)
  claim a.joined(b).is_sound(known)

  whole = a.joined(b)
  prove every at in 0..whole.ops.size { whole.is_sound_at(known, at) } by {
    if at < a.ops.size {
      op_stays_sound(a, known, whole, known, 0, at)
    } else {
      op_stays_sound(b, known, whole, known, a.ops.size, at - a.ops.size)
    }
  }
}
