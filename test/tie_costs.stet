// Checks that a tie over the next version doesn't slow the removal or the batch that leaves it.
import multidispatch { Code, Runtime, Version }
import ./timing { confirm_bound, confirm_call, echo, time_of }

const pass_on: Code = [:call_next(0, 0, 1), :return_value(0)]

fn main() { tie_of_mixins() }

fn tie_of_mixins() {
  var blank = Runtime()
  mixins = List.filled_by(1000, at => blank.add_type("M{at + 1}"))
  all = blank.add_type("All", mixins)
  users = List.filled_by(1000, at => blank.add_type("U{at + 1}", [all]))
  f = blank.add_function("f", 1)
  tied = mixins.map(id => Version<Code> { signature: [id], body: echo })
    + users.map(id => Version<Code> { signature: [id], body: pass_on })
  settled = tied + [Version<Code> { signature: [all], body: echo }]
  rivals = List.filled_by(1000, at => "f(M{at + 1})").join(" and ")
  tie = "the version after f(U1) is ambiguous between {rivals}"

  confirm_bound("removing f(All)", 3, () => {
    var runtime = copy blank
    batch = time_of(() => runtime.add_versions(f, settled))
    confirm_call(runtime, f, [users[0]], "U1 8")
    removal = time_of(() => runtime.remove_version(f, [all]))
    confirm_call(runtime, f, [users[0]], tie)
    runtime.add_version(f, [all], echo)
    confirm_call(runtime, f, [users[0]], "U1 8")
    (removal, batch)
  })

  confirm_bound("a batch without f(All)", 3, () => {
    var full = copy blank, partial = copy blank
    batch = time_of(() => full.add_versions(f, settled))
    time = time_of(() => partial.add_versions(f, tied))
    confirm_call(partial, f, [users[0]], tie)
    (time, batch)
  })
}
