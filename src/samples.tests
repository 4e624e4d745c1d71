// Helps the verifier's and the compiler's tests to write small routines.
import ./bytecode { Instruction, Value }
import ./dispatcher { Dispatcher }
import ./hierarchy { TypeId }
import ./verifier { Routine, verify }

pub fn number(payload: Int) -> Value { Value { type_id: TypeId(0), payload } }

// Verifies the code as a version of function 0, whose arguments are all of type 0.
pub fn routine(code: [Instruction], arity: u8 = 2) -> Routine {
  var known = Dispatcher<Int>.new()
  id = known.add_type("Number")
  function = known.add_function("f", arity)
  verify(known, function, known.describe(function, List.filled(arity, id)), code)
}
