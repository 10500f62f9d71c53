import system { FakeLog, FakeStdout }

// The exact counts also show that the same inputs give the same choices from one run to the next.
test "the farm fails over, recovers, warms up a newcomer and drains a worker" {
  var stdout = FakeStdout.new()
  code = with Console = edit stdout, Log = FakeLog.new() { main() }
  expect code == 0
  expect stdout.out.utf8_lossy().trim_end() == """
    time    ada     bo     cy    dot  cloud
     10s     18     14     18      0      0
     20s     17     20     13      0      0
    -- ada and bo break
    -- bo is ejected
    -- ada is ejected
     30s      6      5     23      0     16
     40s      0      0     21      0     29
    -- ada and bo are mended
     50s      0      0     24      0     26
     60s      8      7     25      0     10
     70s     11     15     24      0      0
     80s     16     16     18      0      0
     90s     16     17     17      0      0
    -- dot joins
    100s     14     17     13      6      0
    110s     12     15     12     11      0
    120s     15     13     13      9      0
    130s      8     17     12     13      0
    -- cy is drained
    -- cy has finished its frames, and leaves
    140s     20     16      0     14      0
    150s     17     18      0     15      0
    """
}
