// Makes random definitions and removals under a small `max_cells`, so that many are refused. A
// model says which ones, and what every call gives after each.
import random { Rng }
import ./src/model { Model }

type Verdict = accepted | bad_code | wrong_arity | duplicate | too_large | removed | undefined

// Function n takes n arguments. Each version returns its position in `added`, which keeps those
// that have been removed.
type Session {
  real: Runtime,
  max_cells: CellLimit,
  world: Model = Model {},
  defined: List<List<List<TypeId>>> = [],
  added: List<List<TypeId>> = [],
}

fn Session.new(max_cells: CellLimit) -> Session {
  var session = Session { real: Runtime(max_cells), max_cells }
  for arity in 0..4 {
    _ = session.real.add_function("f{arity}", u8(arity))
    session.defined.push([])
  }

  session
}

fn Session.try_type(edit self, parents: [TypeId]) -> Verdict {
  grown = Model { parents: @world.parents + [copy parents] }
  crowded = [0, 1, 2, 3].find_where(arity => grown.cell_count(@defined[arity], arity) > @max_cells)
  _ = @real.add_type("T", parents) catch refusal {
    expect crowded is some(arity)
      and refusal == TableTooLarge { function: "f{arity}", max_cells: @max_cells }
    return :too_large
  }

  expect crowded is none
  @world = grown
  :accepted
}

fn Session.verdict_on(self, arity: Int, batch: [List<TypeId>], has_bad_code: Bool) -> Verdict {
  all = @defined[arity] + batch
  if batch.any(signature => signature.size != arity) { return :wrong_arity }
  if has_bad_code { return :bad_code }
  if Set.of(all).size < all.size { return :duplicate }
  if @world.cell_count(all, arity) > @max_cells { :too_large } else { :accepted }
}

fn Session.try_versions(
  edit self,
  arity: Int,
  batch: [List<TypeId>],
  has_bad_code: Bool,
) -> Verdict {
  var versions = List.filled_by(batch.size, at => {
    number = Value { type_id: TypeId(0), payload: @added.size + at }
    Version<Code> { signature: batch[at], body: [:load(0, number), :return_value(0)] }
  })

  if has_bad_code { versions[batch.size - 1].body = [:return_value(9)] }

  var verdict = Verdict.accepted
  @real.add_versions(FunctionId(arity), versions) catch e {
    verdict = match e {
      BadCode(_) => :bad_code
      WrongArity(_) => :wrong_arity
      DuplicateVersion(_) => :duplicate
      TableTooLarge(_) => :too_large
    }
  }

  expect verdict == @verdict_on(arity, batch, has_bad_code)
  if verdict is :accepted {
    @defined[arity].extend(batch)
    @added.extend(batch)
  }

  verdict
}

fn Session.try_removal(edit self, arity: Int, signature: [TypeId]) -> Verdict {
  found = @defined[arity].find_where(other => other == signature)
  @real.remove_version(FunctionId(arity), signature) catch e {
    match e {
      WrongArity(_) => {
        expect signature.size != arity
        return :wrong_arity
      }
      UndefinedVersion(missing) => {
        expect signature.size == arity and found is none and missing.signature.types == signature
        return :undefined
      }
    }
  }

  @defined[arity].remove(found else panic("it removed a version that wasn't there"))
  :removed
}

fn Session.try_anything(edit self, edit rng: Rng) -> Verdict {
  if @world.parents.size < 3 or (@world.parents.size < 8 and rng.chance(0.25)) {
    return @try_type(@world.random_parents(edit rng))
  }

  arity = [0, 1, 1, 2, 2, 3, 3][rng.below(7)]
  batch = List.filled_by([0, 1, 1, 1, 1, 2, 2, 4][rng.below(8)], _ => {
    count = if rng.chance(0.05) { rng.below(5) } else { arity }
    @world.random_types(edit rng, count)
  })

  if rng.chance(0.25) and rng.choice(@defined[arity] + batch) is some(signature) {
    return @try_removal(arity, signature)
  }

  @try_versions(arity, batch, not batch.is_empty() and rng.chance(0.05))
}

fn Session.expect_as_model(self, arity: Int) {
  signatures = @defined[arity]
  expect @real.group_counts(FunctionId(arity)) == @world.group_counts(signatures, arity)
  for call in @world.every_call(arity) {
    unbeaten = @world.unbeaten(signatures, call)
    arguments = call.map(type_id => Value { type_id, payload: -1 })
    answer = @real.call(FunctionId(arity), arguments) catch e {
      expect match e {
        NoVersion(_) => unbeaten.is_empty()
        Ambiguous(tie) =>
          unbeaten.size > 1 and tie.rivals.map(rival => copy rival.types) == unbeaten
        else => false
      }

      continue
    }

    // It's the newest code for that signature.
    chosen = @world.choice(signatures, call)
    expect @added.find_last_where(signature => chosen == signature) == answer.payload
  }
}

fn play(seed: u32) -> List<Verdict> {
  var rng = random.new(seed)
  var session = Session(rng.between(1, if rng.chance(0.5) { 8 } else { 40 }))
  List.filled_by(40, _ => {
    verdict = session.try_anything(edit rng)
    for arity in 0..4 {
      if arity < 3 or rng.chance(0.2) { session.expect_as_model(arity) }
    }

    verdict
  })
}

test "just the definitions that the model refuses are refused, and the rest go on working" (
  seed: u32,
) {
  expect play(seed).has(:accepted)
}

test "those sessions meet every refusal, and accept something after it" {
  sessions = List.filled_by(6, seed => play(u32(seed)))
  for verdict in Verdict.all {
    expect sessions.any(
      verdicts => verdicts.find(verdict) is some(at) and verdicts[at + 1..].has(:accepted)
    )
  }
}
