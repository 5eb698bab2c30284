import runtime
import tasks

pub fn resident_bytes() -> Int {
  _ = tasks.sleep(100ms)  // The runtime's last sample may be about 10 ms old.
  runtime.read(:resident) else panic("this system doesn't report its memory")
}
