// Helps the compiler's tests to write small routines.
import ./bytecode { Instruction, Value }
import ./dispatcher { Dispatcher }
import ./hierarchy { TypeId }
import ./verifier { Routine, verify }

pub fn number(payload: Int) -> Value { Value { type_id: TypeId(0), payload } }

// It's a version of function 0, which takes two numbers.
pub fn routine(code: [Instruction]) -> Routine {
  var known = Dispatcher<Int>.new()
  id = known.add_type("Number")
  function = known.add_function("f", 2)
  verify(known, function, known.describe(function, [id, id]), code)
}
