import system { FakeLog, FakeStdout }

// The exact counts also show that the same inputs give the same choices from one run to the next.
test "the farm fails over, recovers, warms up a newcomer and drains a worker" {
  var stdout = FakeStdout.new()
  code = with Console = edit stdout, Log = FakeLog.new() { main() }
  expect code == 0
  expect stdout.out.utf8_lossy().trim_end() == """
    time    ada     bo     cy    dot  cloud
     10s     17     17     16      0      0
     20s     16     21     13      0      0
    -- ada and bo break
    -- bo is ejected
    -- ada is ejected
     30s      6      5     23      0     16
     40s      0      0     21      0     29
    -- ada and bo are mended
     50s      0      0     24      0     26
     60s      7      8     25      0     10
     70s     13     12     25      0      0
     80s     18     15     17      0      0
     90s     18     15     17      0      0
    -- dot joins
    100s     16     14     15      5      0
    110s     11     13     15     11      0
    120s     11     15     15      9      0
    130s     11     14     13     12      0
    -- cy is drained
    -- cy has finished its frames, and leaves
    140s     19     17      0     14      0
    150s     19     15      0     16      0
    """
}
