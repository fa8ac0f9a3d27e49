// A measure of work that doesn't depend on the machine.
import runtime

pub fn steps_so_far() -> Int {
  runtime.read(:test_steps) else panic("a test counts its steps")
}
