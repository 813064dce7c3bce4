#!/bin/sh
# Builds a release from a clean checkout of the last commit, as README.md says to. A release asks
# more than the gate does, such as that the access test reaches every route. It takes some minutes.
set -e
checkout=$(mktemp -d)
trap 'rm -rf "$checkout"' EXIT
git clone -q "$(dirname "$0")/.." "$checkout"
cd "$checkout"
stet release --verify
test -x out/main
