// Measures memory and work.
import bytes
import runtime
import tasks

// What the whole program has allocated, including the spare room in lists. It's for scripts.
pub fn allocated() -> Int {
  _ = tasks.sleep(50ms)  // The runtime only samples this now and then.
  runtime.read(:memory) else panic("a native program knows its memory")
}

// What one value takes, leaving out the spare room in its lists.
pub fn memory_of<T: Owned>(value: T) -> Int {
  bytes.memory_size(value) else panic("it's plain data")
}

// The test runner's count, which doesn't depend on how busy the machine is. It's for tests.
pub fn steps_so_far() -> Int {
  runtime.read(:test_steps) else panic("a test's steps are counted")
}
