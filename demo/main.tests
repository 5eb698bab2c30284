import system { FakeLog, FakeStdout }

test "the demo packs the idle caller and frees the retired offer" {
  var stdout = FakeStdout.new()
  code = with Console = edit stdout, Log = FakeLog.new() { main() }
  expect code == 0
  expect stdout.out.utf8_lossy().lines() == [
    "to +251900000001: እንኳን ደህና መጡ። 1. ቀሪ ሂሳብ 2. ጥቅል ይግዙ",
    "to +251900000002: Baga nagaan dhuftan. 1. Haftee herregaa 2. Paakeejii bitaa",
    "to +251900000001: የበዓል ቅናሽ፦ 1 GB በ 20 ብር",
    "-- both are busy: heaps take 512 bytes, and texts 177",
    "-- Chaltu has paused, and is packed: heaps take 292 bytes, and texts 177",
    "-- the offer is retired, but Abebe still has it: heaps take 292 bytes, and texts 177",
    "to +251900000001: እንኳን ደህና መጡ። 1. ቀሪ ሂሳብ 2. ጥቅል ይግዙ",
    "-- Abebe has moved on, so the offer is freed: heaps take 292 bytes, and texts 133",
    "-- both have hung up: heaps take 0 bytes, and texts 133",
  ]
}
