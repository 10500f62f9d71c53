#!/bin/sh
# Releases a program whose own claims rely on ours, so that it has to repeat their proofs.
set -eu
cd "$(dirname "$0")/.."
package=$PWD
work=$(mktemp -d)
trap 'rm -rf "$work"' EXIT

cd "$work"
stet new app tool empty >/dev/null
cd app
stet add "$package" lb/twochoice >/dev/null

cat >src/main.stet <<'STET'
import lb/twochoice { Balancer, Job }

fn next_job(edit servers: Balancer<Text>, now: MonotonicTime, random_number: u64) -> Job<Text>? {
  claim if result is some(job) { (old servers).is_eligible(job.endpoint, now) }

  servers.pick(now, random_number)
}

fn main() {
  var servers = Balancer<Text>.new()
  servers.add("web-1", Clock.monotonic())
  job = next_job(edit servers, Clock.monotonic(), 7) else panic("no server is eligible")
  Console.print("{servers.finish(job, :succeeded, Clock.monotonic())}")
}
STET

stet release >"$work/log" 2>&1 || { cat "$work/log"; exit 1; }
grep '^Proved' "$work/log"
[ "$(out/main)" = recorded ]
echo "The program is released with its claim proved."
