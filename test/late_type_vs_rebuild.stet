// Checks that a type that's added after many versions costs far less than a rebuild, whatever its
// parents are, and whether or not the newest version applies to them all.
import multidispatch { Dispatcher, Version }
import random
import ./helpers { time_of }

const version_count = 30_000

fn main() {
  try_late_types(is_fallback_newest: false)
  try_late_types(is_fallback_newest: true)
}

fn try_late_types(is_fallback_newest: Bool) {
  var tables = Dispatcher<Int>.new(), rng = random.new(1)
  root = tables.add_type("Root")
  named = List.filled_by(version_count, _ => tables.add_type("T", [root]))
  versions = named.map(id => Version<Int> { signature: [id], body: 0 })
  function = tables.add_function("f", 1)
  if not is_fallback_newest { tables.add_version(function, [root], 0) }
  rebuild = time_of(() => tables.add_versions(function, versions))
  if is_fallback_newest { tables.add_version(function, [root], 0) }

  for parent_count in 0..5 {
    for pool in [named[..], named.last_items(1), [root][..]] {
      times = List.filled_by(31, _ => {
        parents = List.filled_by(parent_count, _ => pool[rng.below(pool.size)])
        time_of(() => { _ = tables.add_type("Late", parents) })
      })

      // A busy machine slows a few of these, and not the median.
      median = times.sorted()[15]
      if median * 100 > rebuild {
        panic("a type with {parent_count} parents took {median}, and a rebuild {rebuild}")
      }
    }
  }
}
