// The compiled form of bytecode, which the machine runs.
import ./bytecode { Register }
import ./hierarchy { TypeId }

// The machine holds the latest payload that it worked out, apart from storing it. An opcode that
// ends in `held` uses that in place of register a, so that it needn't wait for the store.
pub type Opcode =
  | set_payload
  // The constant has the upper half, and the next op's has the lower.
  | set_wide_payload
  | copy_payload
  | set_type
  | copy_type
  | add
  | add_held
  | add_constant
  | add_constant_held
  | subtract
  | subtract_held
  // This one takes the held payload from register a's.
  | subtract_reversed
  | multiply
  | multiply_held
  | multiply_constant
  | multiply_constant_held
  | divide
  | divide_held
  | divide_constant
  // These divide by multiplying. The reciprocal is a wide constant, and b is its shift.
  | reciprocal
  | reciprocal_held
  // A jump's constant is how many ops away its target is. One more op follows it, which has any
  // constant to compare with.
  | jump
  | jump_if_less
  | jump_if_equal
  | jump_if_less_constant
  | jump_if_greater_constant
  | jump_if_equal_constant
  // Here that op's constant is the function. Then one follows for each of its `a` types.
  | jump_if_no_next
  // The constant is the function or the operation, a counts the arguments, and b is the caller's
  // last register. An op follows for each argument.
  | call_1
  | call_2
  | call_3
  | call
  | call_host
  // These choose by the types in their arguments' constants.
  | call_as
  | call_next
  // The payload is in register a. The type is in register b, or with `as` it's the constant.
  | return_value
  | return_held
  | return_as
  // These follow another op, and are never run.
  | argument
  | argument_as
  | extension

// What each kind of op reads and writes. The machine is proved to depend on no more than this.

pub fn Opcode.reads_a(self) -> Bool {
  self is :copy_payload | :add | :add_constant | :subtract | :subtract_reversed | :multiply
    or self is :multiply_constant | :divide | :divide_constant | :reciprocal
    or self is :return_value | :return_as | :argument | :argument_as
    or (@jumps() and self is not :jump | :jump_if_no_next)
}

pub fn Opcode.reads_b(self) -> Bool {
  self is :add | :add_held | :subtract | :subtract_held | :multiply | :multiply_held
    or self is :divide | :divide_held | :jump_if_less | :jump_if_equal
}

pub fn Opcode.reads_held(self) -> Bool {
  self is :add_held | :add_constant_held | :subtract_held | :subtract_reversed | :multiply_held
    or self is :multiply_constant_held | :divide_held | :reciprocal_held | :return_held
}

pub fn Opcode.reads_type(self) -> Bool {
  self is :copy_type | :return_value | :return_held | :argument
}

pub fn Opcode.names_type(self) -> Bool { self is :set_type | :return_as | :argument_as }

pub fn Opcode.is_arithmetic(self) -> Bool {
  self is :add | :add_held | :add_constant | :add_constant_held
    or self is :subtract | :subtract_held | :subtract_reversed
    or self is :multiply | :multiply_held | :multiply_constant | :multiply_constant_held
    or self is :divide | :divide_held | :divide_constant | :reciprocal | :reciprocal_held
}

pub fn Opcode.writes_payload(self) -> Bool {
  self is :set_payload | :set_wide_payload | :copy_payload or @is_arithmetic() or @calls()
}

pub fn Opcode.writes_type(self) -> Bool { self is :set_type | :copy_type or @calls() }

pub fn Opcode.jumps(self) -> Bool {
  self is :jump | :jump_if_less | :jump_if_equal | :jump_if_no_next
    or self is :jump_if_less_constant | :jump_if_greater_constant | :jump_if_equal_constant
}

pub fn Opcode.calls(self) -> Bool {
  self is :call_1 | :call_2 | :call_3 | :call | :call_host | :call_as | :call_next
}

// Its last `a` parts have the types to choose by.
pub fn Opcode.has_signature(self) -> Bool { self is :call_as | :call_next | :jump_if_no_next }

pub fn Opcode.ends_call(self) -> Bool { self is :return_value | :return_held | :return_as }

pub fn Opcode.falls_through(self) -> Bool { self is not :jump and not @ends_call() }

// A constant that's an id has the bits of a u32.
pub data Op {
  opcode: Opcode,
  to: Register = 0,
  a: Register = 0,
  b: Register = 0,
  constant: i32 = 0,
}

pub fn Op.id(self) -> u32 { u32.wrap(@constant) }

pub fn Op.type_id(self) -> TypeId { TypeId(@id()) }

// How many ops it takes up, with those that follow it.
pub fn Op.length(self) -> Size {
  if @opcode.calls() { return 1 + Int(@a) }
  if @opcode is :jump_if_no_next { return 2 + Int(@a) }
  if @opcode.jumps() or @opcode is :set_wide_payload | :reciprocal | :reciprocal_held {
    2
  } else {
    1
  }
}

pub inline fn Op.passed_type(self, types: [TypeId]) -> TypeId {
  if @opcode is :argument_as { @type_id() } else { types[@b] }
}

pub inline fn wide_constant(upper: Op, lower: Op) -> Int {
  claim (result < 0) == (upper.constant < 0)

  Int.wrap((u64(u32.wrap(upper.constant)) << 32) | u32.wrap(lower.constant))
}

// Granlund and Montgomery's way to divide by a constant. The multiplier's top bit is always set,
// and is kept as its sign.
pub data Reciprocal { multiplier: Int, shift: u8 }

pub fn Reciprocal.new(divisor: i32) -> Reciprocal {
  require divisor >= 2

  claim every dividend in Int.min_value()..=Int.max_value() {
    reciprocal_quotient(result.multiplier, result.shift, dividend) == dividend / divisor
  } by {
    reciprocal_is_exact(result, divisor, dividend)
  }

  shift = u8(u32(divisor - 1).bit_width() - 1)
  prove 1 << 63 <= (1 << (64 + shift)) / divisor < (1 << 64) - 1
  Reciprocal { multiplier: Int.wrap((i128(1) << (64 + shift)) / divisor + 1), shift }
}

pub inline fn Reciprocal.divide(self, dividend: Int) -> Int {
  proved require @multiplier < 0 and @shift < 64

  claim never panics
  claim result == reciprocal_quotient(@multiplier, @shift, dividend)

  upper = Int((i128(dividend) * @multiplier) >> 64)
  ((upper + dividend) >> @shift) - (dividend >> 63)
}

pub spec fn reciprocal_quotient(multiplier: Int, shift: u8, dividend: Int) -> Int {
  opaque

  ((((dividend * multiplier) >> 64) + dividend) >> (shift % 64)) + Int(dividend < 0)
}

proof fn reciprocal_is_exact(reciprocal: Reciprocal, divisor: Int, dividend: Int) {
  spec shift = reciprocal.shift
  spec whole = reciprocal.multiplier + (1 << 64)

  require shift < 31, 2 <= divisor <= 2 << shift, -(1 << 63) <= dividend < 1 << 63
  require whole == (1 << (64 + shift)) / divisor + 1

  claim reciprocal_quotient(reciprocal.multiplier, shift, dividend) == dividend / divisor

  scale = 1 << (64 + shift)
  rounds_alike(dividend, divisor, whole, scale)
}

// Rounding the multiplier up adds too little to reach the next quotient.
proof fn rounds_alike(dividend: Int, divisor: Int, whole: Int, scale: Int) {
  require divisor > 0, scale > 0, whole == scale / divisor + 1, -scale <= dividend * divisor < scale
  claim (dividend * whole).floor_div(scale) + Int(dividend < 0) == dividend / divisor

  excess = whole * divisor - scale
  below = dividend / divisor - Int(dividend < 0)
  prove 0 < excess <= divisor

  // What the shift drops is the true remainder, plus an error that's worth at most 1 of it.
  prove (dividend * whole - below * scale) * divisor
    == (dividend - below * divisor) * scale + dividend * excess
  prove 0 <= (dividend * whole - below * scale) * divisor < scale * divisor
}
