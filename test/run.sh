#!/bin/sh
# Runs the built program, $PROGRAM, on real files. It starts in an empty folder.
set -eu

# Publishes batch $1 with the changes on standard input. Its one article is the file new.
publish() {
  mkdir -p "feed/$1"
  cat > "feed/$1/changes"
  echo "from $1" > "feed/$1/new"
  (cd "feed/$1" && sha256sum -- * > SHA256SUMS)
}

# Waits up to 30 seconds for a command to succeed.
eventually() {
  for _ in $(seq 300); do
    if "$@"; then return; fi
    sleep 0.1
  done
  echo "never true: $*"
  exit 1
}

mkdir -p feed outside db/tree
echo kept > outside/1
ln -s ../../outside db/tree/link
"$PROGRAM" init db

echo "Names with spaces, backslashes or bytes that aren't UTF-8 are kept as they are."
odd=$(printf 'caf\351')
mkdir feed/1
echo odd > 'feed/1/back\slash'
printf '%s\n' "add 'The BMJ/$odd' 'back\\slash'" 'add lancet/1 new' | publish 1
"$PROGRAM" apply db feed
test "$(cat "db/tree/The BMJ/$odd")" = odd

echo "The log picks a baseline's odd name by its plain spelling, and prints it on one line."
mkdir -p logged/feed logged/db/tree/old
(
  cd logged
  name=$(printf '%s\n%s' "$odd" "it's")
  touch "db/tree/old/$name"
  ln -s .. db/tree/old/link
  "$PROGRAM" init db
  echo 'remove old' | publish 1
  "$PROGRAM" apply db feed
  test "$("$PROGRAM" log db --path "old/$name")" = "1 batch 1: withdrawn \$'old/caf\\xe9\\x0ait\\x27s'"
  test "$("$PROGRAM" log db --after 1)" = '2 batch 1: withdrawn old/link'
)

echo "A name is the same if a quote splits one of its characters."
mkdir -p split/feed
(
  cd split
  "$PROGRAM" init db
  printf "1 caf\303'\251'\n" > feed/index
  echo 'move café bistro' | publish 2
  "$PROGRAM" apply db feed
  printf "add caf\303'\251' new\n" | publish 1
  "$PROGRAM" apply db feed
  test "$(ls db/tree)" = bistro
)

echo "A link in the tree doesn't lead a change out of it."
printf '%s\n' 'add link/2 new' 'remove link/1' 'move link/1 stolen' 'remove link' | publish 2
"$PROGRAM" apply db feed | grep -x 'batch 2: 1 applied, 3 skipped, 0 held'
test "$(ls outside)" = 1

echo "A baseline's dangling links and pipes count as articles, and a pipe in the feed stalls nothing."
mkdir -p odd/feed odd/db/tree
(
  cd odd
  for name in removed moved replaced; do ln -s nowhere "db/tree/$name"; done
  mkfifo db/tree/pipe
  "$PROGRAM" init db
  printf '%s\n' 'remove removed' 'move moved there' 'replace replaced new' 'add pipe/1 new' | publish 1
  echo 'add never new' | publish 2
  rm feed/2/new
  mkfifo feed/2/new
  code=0
  timeout 60 "$PROGRAM" apply db feed || code=$?
  test $code = 1
  test "$(echo db/tree/*)" = 'db/tree/pipe db/tree/replaced db/tree/there'
  test "$(cat db/tree/replaced)" = 'from 1'
)

echo "A path may be longer than the system's limit for one call."
deep=$(for _ in $(seq 40); do printf '%0200d/' 0; done)
printf '%s\n' "add deep/${deep}1 new" "move deep/${deep}1 shallow" "remove deep" | publish 3
"$PROGRAM" apply db feed
test "$(cat db/tree/shallow)" = 'from 3'
test ! -e db/tree/deep

echo "A command whose output can't be written exits with 101."
mkdir -p full/feed
(
  cd full
  "$PROGRAM" init db
  echo 'add a new' | publish 2
  for command in 'apply db feed' 'status db feed' 'abandon db 1'; do
    code=0
    "$PROGRAM" $command > /dev/full || code=$?
    test $code = 101
  done
)

echo "A watcher goes ahead of a gap, and releases the rest when it's filled."
timeout 100 "$PROGRAM" watch db feed > watched 2> complaints &
watcher=$!
trap 'kill $watcher 2> /dev/null || true' EXIT
echo '4 lancet/1' > feed/index
printf '%s\n' 'move lancet archive/lancet' 'add cell/1 new' | publish 5
eventually test -e db/tree/cell/1
"$PROGRAM" status db feed | grep -x '  batch 5: move lancet archive/lancet'
test ! -e db/tree/archive

echo 'replace lancet/1 new' | publish 4
eventually grep -qsx 'from 4' db/tree/archive/lancet/1
test "$("$PROGRAM" status db feed)" = 'complete through batch 5'

echo "It follows a feed whose link is pointed at another folder."
mkdir -p mirror/monday mirror/tuesday
(
  cd mirror
  "$PROGRAM" init db
  ln -s monday feed
  echo 'add retracted new' | publish 1
  timeout 100 "$PROGRAM" watch db feed &
  follower=$!
  trap 'kill $follower 2> /dev/null || true' EXIT
  eventually test -e db/tree/retracted

  ln -sfn tuesday feed
  echo 'remove retracted' | publish 2
  eventually test ! -e db/tree/retracted
)

echo "It stops, and says why, if the feed is taken away."
mv feed gone
code=0
wait $watcher || code=$?
test $code = 2
grep 'feed: no such file or folder' complaints
