#!/bin/sh
# Proves the claims for ids of any type, where `stet prove` only covers the types that this project
# uses. Only `stet publish` does that, so this runs it on a copy and throws the release away.
set -eu
cd "$(dirname "$0")/.."
work=$(mktemp -d)
trap 'rm -rf "$work"' EXIT

# A function that nothing calls is proved for a type about which only its traits are known. So the
# copy leaves out everything that names a type of id.
mkdir "$work/twochoice"
cp -R ./*.stet proofs "$work/twochoice"
rm "$work/twochoice/proved.stet"

# That file has the line that asks for the guards to be proved, so the copy needs it elsewhere.
awk '/^import / && !done { print "must only panic explicitly\n"; done = 1 } { print }' \
  twochoice.stet >"$work/twochoice/twochoice.stet"

cd "$work/twochoice"
stet publish "$work/release" 1.0 2>&1 | tee "$work/log"

# Publishing succeeds even if that proof fails, so the verdict has to be read from what it prints.
grep -q 'Programs that trust twochoice will assume its claims' "$work/log"
if grep -q not-assumed "$work/log"; then exit 1; fi
echo "The claims are proved for any type of id."
