#!/bin/sh
# Checks that the example machine knits no panel whose start isn't safely in its log.
set -eu
machine=$(dirname "$0")/../examples/machine.sh

set_up() {
  rm -rf m1
  mkdir m1
  echo 'aran revision 0 from 1' > m1/ticket
  echo stitches > m1/program
}

knit() { timeout 20 sh "$machine" m1 aran 1 1 0 2> /dev/null || echo stopped; }

set_up
[ "$(knit)" = '1 0 stitches' ]

# The log has room for `ready`, and not for `started`.
set_up
yes '' | head -c 495 > m1/log
[ "$(trap '' XFSZ; ulimit -f 1; knit)" = stopped ] || { echo "it knitted with a full log"; exit 1; }

# The sync of `started` fails.
set_up
mkdir fakes
printf '#!/bin/sh\n! tail -n 1 "$1" | grep -q started\n' > fakes/sync
chmod +x fakes/sync
[ "$(PATH=$PWD/fakes:$PATH knit)" = stopped ] || { echo "it didn't stop at a failed sync"; exit 1; }
