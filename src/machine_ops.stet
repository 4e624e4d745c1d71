// Each of these runs one op, and moves past it. They read it themselves, so that their guards are
// proved here. As part of `run`, that would take more time than the prover allows.
part of machine

fn Machine.set_payload(edit self, code: [Op], edit payloads: [Int]) {
  proved require @is_at(code, :set_payload, payloads.size)
  claim @has_computed(old self, code, old payloads, payloads, succeeds)

  payloads[code[@next].to] = code[@next].constant
  @next += 1
}

fn Machine.set_wide_payload(edit self, code: [Op], edit payloads: [Int]) {
  proved require @is_at(code, :set_wide_payload, payloads.size)
  claim @has_computed(old self, code, old payloads, payloads, succeeds)

  op = code[@next]
  payloads[op.to] = wide_constant(op, code[@next + 1])
  @next += 2
}

fn Machine.copy_payload(edit self, code: [Op], edit payloads: [Int]) {
  proved require @is_at(code, :copy_payload, payloads.size)
  claim @has_computed(old self, code, old payloads, payloads, succeeds)

  payloads[code[@next].to] = payloads[code[@next].a]
  @next += 1
}

fn Machine.set_type(edit self, code: [Op], edit types: [TypeId]) {
  proved require @is_at(code, :set_type, types.size)
  claim @has_typed(old self, code, old types, types)

  types[code[@next].to] = code[@next].type_id()
  @next += 1
}

fn Machine.copy_type(edit self, code: [Op], edit types: [TypeId]) {
  proved require @is_at(code, :copy_type, types.size)
  claim @has_typed(old self, code, old types, types)

  types[code[@next].to] = types[code[@next].b]
  @next += 1
}

fn Machine.add(edit self, code: [Op], edit payloads: [Int]) {
  proved require @is_at(code, :add, payloads.size)
  claim @has_computed(old self, code, old payloads, payloads, succeeds)

  op = code[@next]
  @store(code, edit payloads, payloads[op.a].checked_add(payloads[op.b]))
}

fn Machine.add_held(edit self, code: [Op], edit payloads: [Int]) {
  proved require @is_at(code, :add_held, payloads.size)
  claim @has_computed(old self, code, old payloads, payloads, succeeds)

  op = code[@next]
  @store(code, edit payloads, @held.checked_add(payloads[op.b]))
}

fn Machine.add_constant(edit self, code: [Op], edit payloads: [Int]) {
  proved require @is_at(code, :add_constant, payloads.size)
  claim @has_computed(old self, code, old payloads, payloads, succeeds)

  op = code[@next]
  @store(code, edit payloads, payloads[op.a].checked_add(op.constant))
}

fn Machine.add_constant_held(edit self, code: [Op], edit payloads: [Int]) {
  proved require @is_at(code, :add_constant_held, payloads.size)
  claim @has_computed(old self, code, old payloads, payloads, succeeds)

  op = code[@next]
  @store(code, edit payloads, @held.checked_add(op.constant))
}

fn Machine.subtract(edit self, code: [Op], edit payloads: [Int]) {
  proved require @is_at(code, :subtract, payloads.size)
  claim @has_computed(old self, code, old payloads, payloads, succeeds)

  op = code[@next]
  @store(code, edit payloads, payloads[op.a].checked_sub(payloads[op.b]))
}

fn Machine.subtract_held(edit self, code: [Op], edit payloads: [Int]) {
  proved require @is_at(code, :subtract_held, payloads.size)
  claim @has_computed(old self, code, old payloads, payloads, succeeds)

  op = code[@next]
  @store(code, edit payloads, @held.checked_sub(payloads[op.b]))
}

fn Machine.subtract_reversed(edit self, code: [Op], edit payloads: [Int]) {
  proved require @is_at(code, :subtract_reversed, payloads.size)
  claim @has_computed(old self, code, old payloads, payloads, succeeds)

  op = code[@next]
  @store(code, edit payloads, payloads[op.a].checked_sub(@held))
}

fn Machine.multiply(edit self, code: [Op], edit payloads: [Int]) {
  proved require @is_at(code, :multiply, payloads.size)
  claim @has_computed(old self, code, old payloads, payloads, succeeds)

  op = code[@next]
  @store(code, edit payloads, payloads[op.a].checked_mul(payloads[op.b]))
}

fn Machine.multiply_held(edit self, code: [Op], edit payloads: [Int]) {
  proved require @is_at(code, :multiply_held, payloads.size)
  claim @has_computed(old self, code, old payloads, payloads, succeeds)

  op = code[@next]
  @store(code, edit payloads, @held.checked_mul(payloads[op.b]))
}

fn Machine.multiply_constant(edit self, code: [Op], edit payloads: [Int]) {
  proved require @is_at(code, :multiply_constant, payloads.size)
  claim @has_computed(old self, code, old payloads, payloads, succeeds)

  op = code[@next]
  @store(code, edit payloads, payloads[op.a].checked_mul(op.constant))
}

fn Machine.multiply_constant_held(edit self, code: [Op], edit payloads: [Int]) {
  proved require @is_at(code, :multiply_constant_held, payloads.size)
  claim @has_computed(old self, code, old payloads, payloads, succeeds)

  op = code[@next]
  @store(code, edit payloads, @held.checked_mul(op.constant))
}

fn Machine.divide(edit self, code: [Op], edit payloads: [Int]) {
  proved require @is_at(code, :divide, payloads.size)
  claim @has_computed(old self, code, old payloads, payloads, succeeds)

  op = code[@next]
  @store(code, edit payloads, quotient(payloads[op.a], payloads[op.b]))
}

fn Machine.divide_held(edit self, code: [Op], edit payloads: [Int]) {
  proved require @is_at(code, :divide_held, payloads.size)
  claim @has_computed(old self, code, old payloads, payloads, succeeds)

  op = code[@next]
  @store(code, edit payloads, quotient(@held, payloads[op.b]))
}

fn Machine.divide_constant(edit self, code: [Op], edit payloads: [Int]) {
  proved require @is_at(code, :divide_constant, payloads.size)
  claim @has_computed(old self, code, old payloads, payloads, succeeds)

  op = code[@next]
  @store(code, edit payloads, quotient(payloads[op.a], op.constant))
}

fn Machine.store(edit self, code: [Op], edit payloads: [Int], result: Int?) {
  @held = result else {
    @held = 0  // Otherwise every op would have to keep the old one.
    fail Pause.overflow
  }

  payloads[code[@next].to] = @held
  @next += 1
}

fn quotient(dividend: Int, divisor: Int) -> Int? {
  if divisor == 0 { fail Pause.division_by_zero }
  dividend.checked_div(divisor)
}

fn Machine.reciprocal(edit self, code: [Op], edit payloads: [Int], dividend: Int) {
  proved require @is_at(code, :reciprocal, payloads.size)
    or @is_at(code, :reciprocal_held, payloads.size)
  proved require dividend
    == if code[@next].opcode.reads_held() { @held } else { payloads[code[@next].a] }
  claim @has_computed(old self, code, old payloads, payloads, succeeds)

  op = code[@next]
  @held =
    Reciprocal { multiplier: wide_constant(op, code[@next + 1]), shift: op.b }.divide(dividend)
  payloads[op.to] = @held
  @next += 2
}
