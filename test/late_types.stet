// Checks that a type that's added after many versions costs far less than a rebuild.
import multidispatch { Dispatcher, TypeId, Version }

const version_count = 30_000

fn main() {
  var tables = Dispatcher<Int>.new()
  named = List.filled_by(version_count, _ => tables.add_type("T"))
  function = tables.add_function("f", 1)
  rebuild = time_of(() => tables.add_versions(function, named.map(id => Version<Int> {
    signature: [id],
    body: 0,
  })))

  // A busy machine slows a few of these, and not the median.
  times = List.filled_by(101, _ => time_of(() => { _ = tables.add_type("Late") }))
  median = times.sorted()[50]
  if median * 300 > rebuild { panic("a type took {median}, and a rebuild {rebuild}") }
}

fn time_of<E>(action: fn() fails E) -> Duration fails E {
  start = Clock.monotonic()
  action()
  Clock.monotonic() - start
}
