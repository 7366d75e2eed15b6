#!/bin/sh
# Runs the built program, $PROGRAM, on real files. It starts in an empty folder.
set -eu

mkdir -p feed/1
echo 'add lancet/1.xml 1.xml' > feed/1/changes
echo first > feed/1/1.xml
(cd feed/1 && sha256sum changes 1.xml > SHA256SUMS)

"$PROGRAM" init db
"$PROGRAM" apply db feed
test "$(cat db/tree/lancet/1.xml)" = first
