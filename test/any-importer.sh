#!/bin/sh
# A program's release mustn't have to repeat our proofs, since whether those go through depends on
# its type of id and on the calls that it makes. This program makes every call, with several types.
set -eu
cd "$(dirname "$0")/.."
package=$PWD
work=$(mktemp -d)
trap 'rm -rf "$work"' EXIT

cd "$work"
stet new app tool empty >/dev/null
cd app
stet add "$package" lb/twochoice >/dev/null

cat >src/main.stet <<'END'
import lb/twochoice { Balancer }

type Place = socket(Text, u16) | path(List<u8>) | local

fn make_every_call<Id: Key + Copy + Owned>(id: Id) -> Bool {
  now = Clock.monotonic()
  var balancer = Balancer<Id>.new()
  balancer.add(id, now)
  balancer.set_weight(id, 2)
  balancer.set_limit(id, 3)
  job = balancer.pick(now, 1) else return false
  _ = balancer.pick_avoiding(id, now, 2)
  _ = balancer.assign(now, 3)
  was_busy = balancer.assign_avoiding(id, now, 4) is :busy
  balancer.finish(job, :failed, now)
  left = balancer.drain(id, now)
  balancer.resume(id, now)
  balancer.readmit_due(now)
  is_known = balancer.status(id) is not none and balancer.endpoints() == [id]
  is_quiet = balancer.next_readmission() is none and not balancer.is_outstanding(job)
  balancer.remove(id, now)
  was_busy and left == 2 and is_known and is_quiet
}

fn main() -> u8 {
  works = make_every_call<Int>(1)
    and make_every_call<Text>("web-1")
    and make_every_call<(u8, Bool?)>((1, none))
    and make_every_call<Place>(:local)
  if works { 0 } else { 1 }
}
END

# The program has no claims of its own, so any that its release proves are ours.
stet release --time-limit 300 >"$work/log" 2>&1 || { cat "$work/log"; exit 1; }
if grep '^Proved' "$work/log"; then echo "The release repeated the package's proofs."; exit 1; fi
out/main
