// Times a language that loads a large program, a module at a time, and then runs it.
import multidispatch { Ambiguous, Code, FunctionId, Runtime, TypeId, Value }
import random { Rng }

const function_count = 2000
const round_count = 400

// The functions that collect the most versions, each with its share of the 13,000.
const popular = [(1, 900), (2, 500), (3, 300), (6, 900), (7, 500), (8, 300)]

type Call { function: Int, arguments: List<Value> }

// Bytecode that calls `sites` again and again. It takes a count, and then the sites' arguments.
type Driver { function: FunctionId, arguments: List<Value>, call_count: Int }

type Language {
  runtime: Runtime,
  rng: Rng,
  root: TypeId,
  mixins: List<TypeId> = [],
  classes: List<TypeId> = [],
  // For some of the versions, a call that has their own types.
  calls: List<Call> = [],
  checksum: Int = 0,
}

fn main() {
  var runtime = Runtime()
  root = runtime.add_type("Object")
  var language = Language { runtime, rng: random.new(1), root }
  loading = elapsed(() => {
    language.load_prelude()
    for _ in 0..100 { language.load_module() }
  })

  Log.line("loading: {loading}")
  language.run()
  Console.print("checksum {language.checksum}")
}

fn arity_of(function: Int) -> u8 {
  if function % 10 < 5 { 1 } else if function % 10 < 9 { 2 } else { 3 }
}

// Each version of such a function makes one call of its own.
fn has_helper(function: Int) -> Bool { function % 5 == 0 }

fn Language.number(self, payload: Int) -> Value { Value { type_id: @root, payload } }

fn Language.record(edit self, result: Int) { @checksum = @checksum *% 31 +% result }

fn Language.load_prelude(edit self) {
  for at in 0..40 { @mixins.push(@runtime.add_type("Mixin{at}", [@root])) }
  for at in 0..function_count { _ = @runtime.add_function("function{at}", arity_of(at)) }
  for at in 0..function_count {
    code = @random_body(at)
    @runtime.add_version(FunctionId(at), List.filled(arity_of(at), @root), code)
  }
}

fn Language.load_module(edit self) {
  for _ in 0..50 { @add_class(0.15) }
  for _ in 0..13 {
    var added = 0
    while added < 10 { added += Int(@try_version()) }
    for _ in 0..3 {
      call = @random_call()
      @record(@outcome(call))
    }
  }
}

fn Language.add_class(edit self, mixin_chance: F64) {
  parent = @rng.below(@classes.size + 1)
  var parents: List<TypeId> = [@classes.get(parent) else @root]
  if @rng.chance(mixin_chance) { parents.push(@mixins[@rng.below(@mixins.size)]) }
  @classes.push(@runtime.add_type("Class{@classes.size}", parents))
}

// Returns false if the signature that it drew was taken.
fn Language.try_version(edit self) -> Bool {
  function = @random_function()
  own = @rng.below(arity_of(function))
  signature = List.filled_by(arity_of(function), position => {
    match if position == own { 3 } else { @rng.below(4) } {
      0 => @root
      1 => @mixins[@rng.below(@mixins.size)]
      2 => @classes[@rng.below(min(100, @classes.size))]
      else => @classes[@classes.size - 1 - @rng.below(50)]
    }
  })

  code = @random_body(function)
  @runtime.add_version(
    FunctionId(function),
    signature,
    code,
  ) catch multidispatch.DuplicateVersion(_) {
    return false
  }

  if @calls.is_empty() or @rng.chance(0.2) {
    @calls.push(Call {
      function,
      arguments: signature.map(id => Value { type_id: id, payload: 7 }),
    })
  }

  true
}

fn Language.random_function(edit self) -> Int {
  var draw = @rng.below(13_000)
  for (function, share) in popular {
    if draw < share { return function }
    draw -= share
  }

  @rng.below(if @rng.chance(0.2) { 100 } else { function_count })
}

fn Language.random_call(edit self) -> Call { @calls[@rng.below(@calls.size)] }

// Returns 3 to 30 instructions, such as a simple compiler would write.
fn Language.random_body(edit self, function: Int) -> Code {
  arity = arity_of(function)
  (total, scratch) = (arity, arity + 1)
  size = @rng.between(2, 26)
  var code: Code = [:move(total, u8(@rng.below(arity)))]
  if has_helper(function) {
    helper = FunctionId(10 * @rng.below(function_count / 10) + @rng.between(1, 4))
    code.extend([:move(scratch, 0), :call(total, helper, scratch, 1)])
  }

  while code.size < size {
    argument = u8(@rng.below(arity))
    constant = @number(@rng.between(2, 9))
    after = u32(code.size + 3)
    statement: Code = match @rng.below(10) {
      0 | 1 => [:add(total, total, argument)]
      2 => [:subtract(total, argument, total)]
      3 => [:load(scratch, constant), :add(total, total, scratch)]
      4 => [:load(scratch, constant), :subtract(total, total, scratch)]
      5 => [
        :load(scratch, constant),
        :multiply(scratch, argument, scratch),
        :add(total, total, scratch),
      ]
      6 => [:load(scratch, constant), :divide(total, total, scratch)]
      7 => [:multiply(scratch, argument, 0), :subtract(total, total, scratch)]
      8 => [
        :load(scratch, constant),
        :jump_if_less(total, scratch, after),
        :subtract(total, total, argument),
      ]
      else => [
        :jump_if_equal(total, argument, after),
        :retype(scratch, argument, @root),
        :add(total, scratch, total),
      ]
    }

    code.extend(statement)
  }

  code + [:return_value(total)]
}

// Returns the result's payload, or how many rivals there are.
fn Language.outcome(self, call: Call) -> Int {
  result = @runtime.call(FunctionId(call.function), call.arguments) catch Ambiguous(tie) {
    return tie.rivals.size
  }

  result.payload
}

fn Language.is_ambiguous(self, call: Call) -> Bool {
  _ = @runtime.call(FunctionId(call.function), call.arguments) catch Ambiguous(_) { return true }
  false
}

fn Language.find_call(edit self, function: Int, is_ambiguous: Bool) -> Call {
  loop {
    arguments = List.filled_by(arity_of(function), _ => {
      Value { type_id: @classes[@rng.below(@classes.size)], payload: @rng.below(100) }
    })

    call = Call { function, arguments }
    if @is_ambiguous(call) == is_ambiguous { return call }
  }
}

fn Language.random_site(edit self) -> Call {
  loop {
    call = @random_call()
    if not @is_ambiguous(call) { return call }
  }
}

fn Language.add_driver(edit self, arguments: [Value], code: Code, call_count: Int) -> Driver {
  function = @runtime.add_function("driver", u8(arguments.size))
  @runtime.add_version(function, List.filled(arguments.size, @root), code)
  Driver { function, arguments, call_count }
}

// A driver's count is in register 0, and its other arguments end before these.
const sum: u8 = 20
const one: u8 = 21
const window: u8 = 22

// Each site's first argument depends on the count. The arguments come from the driver's own, or
// else from constants. Returns how many calls a pass makes.
fn emit_sites(edit code: Code, sites: [Call], are_passed: Bool) -> Int {
  var source: u8 = 1
  for site in sites {
    arity = arity_of(site.function)
    if are_passed {
      code.push(:add(window, source, 0))
      for at in 1..arity { code.push(:move(window + at, source + at)) }
    } else {
      code.push(:retype(window, 0, site.arguments[0].type_id))
      for at in 1..arity { code.push(:load(window + at, site.arguments[at])) }
    }

    code.extend([:call(window, FunctionId(site.function), window, arity), :add(sum, sum, window)])
    source += arity
  }

  sites.sum(site => 1 + Int(has_helper(site.function)))
}

fn Language.loop_start(self) -> Code { [:load(sum, @number(0)), :load(one, @number(1))] }

fn emit_loop_end(edit code: Code) {
  done = u32(code.size + 3)
  code.extend([:subtract(0, 0, one), :jump_if_less(0, one, done), :jump(2), :return_value(sum)])
}

// Each site sees one combination of types.
fn Language.add_loop(edit self) -> Driver {
  sites = List.filled_by(6, _ => @random_site())
  var code = @loop_start()
  per_pass = emit_sites(edit code, sites, are_passed: true)
  emit_loop_end(edit code)
  passes = 25_000 / per_pass
  arguments = [@number(passes)] + sites.flat_map(site => copy site.arguments)
  @add_driver(arguments, code, passes * per_pass)
}

// Walks a binary tree of calls, with two sites at each inner node.
fn Language.add_recursion(edit self) -> Driver {
  depth = 12
  sites = List.filled_by(2, _ => @random_site())
  function = @runtime.add_function("walk", 1)
  var code = @loop_start() + [:jump_if_less(sum, 0, 4), :return_value(one)]
  per_node = 2 + emit_sites(edit code, sites, are_passed: false)
  for _ in 0..2 {
    code.extend([
      :subtract(window, 0, one),
      :call(window, function, window, 1),
      :add(sum, sum, window),
    ])
  }

  @runtime.add_version(function, [@root], code + [:return_value(sum)])
  Driver { function, arguments: [@number(depth)], call_count: ((1 << depth) - 1) * per_node }
}

// Asks the host for an object on each pass, so that each site sees dozens of types.
fn Language.add_mixed_loop(edit self) -> Driver {
  var code = @loop_start() + [:call_host(1, 0, 0, 1), :move(2, 1)]
  for function in [1, 2, 6] {
    code.extend([
      :call(window, FunctionId(function), 1, arity_of(function)),
      :add(sum, sum, window),
    ])
  }

  emit_loop_end(edit code)
  @add_driver([@number(25_000)], code, 75_000)
}

fn Language.mixed_objects(edit self) -> List<Value> {
  var kinds = List<Value>()
  while kinds.size < 48 {
    object = @find_call(1, false).arguments[0]
    others = [
      Call { function: 2, arguments: [object] },
      Call { function: 6, arguments: [object, object] },
    ]
    if not others.any(call => @is_ambiguous(call)) { kinds.push(object) }
  }

  List.filled_by(1024, _ => kinds[@rng.below(kinds.size)])
}

fn Language.drive(edit self, driver: Driver, objects: [Value]) -> Int {
  result = @runtime.call_with_host(driver.function, driver.arguments, (_, passed) => {
    objects[passed[0].payload % 1024]
  })

  @record(result.payload)
  driver.call_count
}

fn Language.run(edit self) {
  loops = List.filled_by(200, _ => @add_loop())
  recursions = List.filled_by(50, _ => @add_recursion())
  mixed = @add_mixed_loop()
  objects = @mixed_objects()
  ties = List.filled_by(100, at => @find_call(6 + at % 3, true))
  short = @calls.filter(call => not @is_ambiguous(call))

  var call_count = 0, times = [0s; 6]
  for round in 0..round_count {
    times[0] += elapsed(() => @add_class(F64(round % 2)))
    times[1] += elapsed(() => {
      for _ in 0..12 { call_count += @drive(loops[@rng.below(loops.size)], objects) }
    })

    times[2] += elapsed(() => {
      for _ in 0..7 {
        call_count += @drive(recursions[@rng.below(recursions.size)], objects)
      }
    })

    times[3] += elapsed(() => { call_count += @drive(mixed, objects) })
    times[4] += elapsed(() => {
      first = @rng.below(short.size - 250)
      for _ in 0..100 {
        for call in short[first..first + 250] { @record(@outcome(call)) }
      }
    })

    times[5] += elapsed(() => {
      for _ in 0..25 { @record(@outcome(ties[@rng.below(ties.size)])) }
    })
  }

  Log.line("400 late classes: {times[0]}")
  Log.line("{call_count} calls: loops {times[1]}, recursion {times[2]}, mixed types {times[3]}")
  Log.line("10 million calls from the host: {times[4]}")
  Log.line("10,000 ambiguous calls: {times[5]}")
}

fn elapsed<E>(work: fn() fails E) -> Duration fails E {
  start = Clock.monotonic()
  work()
  Clock.monotonic() - start
}
