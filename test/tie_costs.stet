// Checks that a tie over the next version doesn't slow the removal or the batch that leaves it.
import multidispatch { Code, Runtime, TypeId, Version }
import random
import ./helpers { confirm_bound, confirm_call, echo, time_of }

const pass_on: Code = [:call_next(0, 0, 1), :return_value(0)]

fn main() {
  tie_of_mixins()
  for seed in 0..12 { drawn_tie(u32(seed)) }
}

fn tie_of_mixins() {
  var blank = Runtime()
  mixins = List.filled_by(1000, at => blank.add_type("M{at + 1}"))
  all = blank.add_type("All", mixins)
  users = List.filled_by(1000, at => blank.add_type("U{at + 1}", [all]))
  f = blank.add_function("f", 1)
  tied = mixins.map(id => Version<Code> { signature: [id], body: echo })
    + users.map(id => Version<Code> { signature: [id], body: pass_on })
  settled = tied + [Version<Code> { signature: [all], body: echo }]
  rivals = List.filled_by(1000, at => "f(M{at + 1})").join(" and ")
  tie = "the version after f(U1) is ambiguous between {rivals}"

  confirm_bound("removing f(All)", 3, () => {
    var runtime = copy blank
    batch = time_of(() => runtime.add_versions(f, settled))
    confirm_call(runtime, f, [users[0]], "U1 8")
    removal = time_of(() => runtime.remove_version(f, [all]))
    confirm_call(runtime, f, [users[0]], tie)
    runtime.add_version(f, [all], echo)
    confirm_call(runtime, f, [users[0]], "U1 8")
    (removal, batch)
  })

  confirm_bound("a batch without f(All)", 3, () => {
    var full = copy blank, partial = copy blank
    batch = time_of(() => full.add_versions(f, settled))
    time = time_of(() => partial.add_versions(f, tied))
    confirm_call(partial, f, [users[0]], tie)
    (time, batch)
  })
}

// The tie may be narrow or wide, in any position, and under a fallback or not. The versions below
// it ask in either way, and may be under each other, or under a rival too.
fn drawn_tie(seed: u32) {
  var rng = random.new(seed), blank = Runtime()
  root = blank.add_type("Root")
  tops = List.filled(rng.below(2), root)
  mixins = List.filled_by([3, 30, 300, 3000][seed % 4], _ => blank.add_type("M", tops))
  all = blank.add_type("All", mixins)
  between = blank.add_type("Between", [all])
  var users = List<TypeId>()
  for _ in 0..rng.between(500, 3000) {
    first = users.get(rng.below(10_000)) else if rng.chance(0.5) { all } else { between }
    others = List.filled_by(rng.below(3), _ => mixins[rng.below(mixins.size)])
    users.push(blank.add_type("U", [first] + others))
  }

  arity = rng.between(1, 3)
  position = rng.below(arity)
  asking: Code = if rng.chance(0.5) {
    [:call_next(0, 0, u8(arity)), :return_value(0)]
  } else {
    [:jump_if_no_next(1), :return_value(0)]
  }

  versions = ([all] + tops + mixins + users).map(id => Version<Code> {
    signature: List.filled_by(arity, at => if at == position { id } else { root }),
    body: if id > all { asking } else { echo },
  })

  f = blank.add_function("f", u8(arity))
  confirm_bound("drawn tie {seed}", 3, () => {
    var full = copy blank, partial = copy blank
    batch = time_of(() => full.add_versions(f, versions))
    removal = time_of(() => full.remove_version(f, versions[0].signature))
    (max(removal, time_of(() => partial.add_versions(f, versions[1..]))), batch)
  })
}
