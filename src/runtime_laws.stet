// A rule about calls that have a host. It's only here to be proved.
part of runtime

// Whatever the host answers, no bytecode can make a call panic.
pub fn call_with_answers(
  runtime: Runtime,
  function: FunctionId,
  arguments: [Value],
  limits: Limits,
  edit answers: List<Value>,
) -> Value {
  claim never panics except [foreign_id]

  runtime.call_with_host(function, arguments, limits, (_, _) => answers.pop())
}
