#!/bin/sh
# Releases small programs that add the package as README.md says, and runs them.
set -eu
cd "$(dirname "$0")/.."
package=$PWD
work=$(mktemp -d)
trap 'rm -rf "$work"' EXIT

cd "$work"
stet new app tool empty >/dev/null
cd app
stet add "$package" lb/twochoice >/dev/null

# Releases the program on standard input, and expects it to print $2 lines that all match $3.
check() {
  cat >src/main.stet
  stet release >"$work/log" 2>&1 || { echo "$1 wasn't released:"; cat "$work/log"; exit 1; }
  out/main >"$work/printed"
  if [ "$(wc -l <"$work/printed")" -ne "$2" ] || grep -qvxE "$3" "$work/printed"; then
    echo "$1 printed something else:"; cat "$work/printed"; exit 1
  fi
}

# Prints the example in README.md that has this text.
example() {
  awk -v text="$1" '
    /^```stet/ { block = ""; next }
    /^```/ && index(block, text) { printf "%s", block; exit }
    { block = block $0 "\n" }
  ' "$package/README.md"
}

# Prints a program that runs one job on the endpoint $2, whose type is $1.
one_job() {
  cat <<END
import lb/twochoice { Balancer }

${3-}

fn main() {
  var servers = Balancer<$1>.new()
  servers.add($2, Clock.monotonic())
  job = servers.pick(Clock.monotonic(), 7) else panic("none")
  Console.print("{job.endpoint == $2} {servers.finish(job, :succeeded, Clock.monotonic())}")
}
END
}

example 'fn send_request' | check "README.md's first example" 5 'sent to web-[12]'
example 'type Farm' | check "README.md's farm" 30 'frame [0-9]+ goes to (big|small)'
example 'pick_avoiding' | check "README.md's retry" 10 'served by web-2'
one_job Int 1 | check 'A program with whole numbers as ids' 1 'true recorded'
one_job Address '(Address { host: "web-1", port: 80 })' 'data Address { host: Text, port: u16 }' |
  check 'A program with records as ids' 1 'true recorded'
example 'shared port' | check "README.md's port" 1 '1 recorded'
