#!/bin/sh
# Tests that 5,000 bales of one brand are cataloged in 10 s when a lot may hold thousands. Their odd
# bales keep asking the large lot for bales that it can't spare. It runs in an empty folder.
set -eu
helpers=$(dirname "$0")/helpers
. "$helpers/timing.sh"

# Draws a clip of the kind $1 from the seed $2, and catalogs it in lots of at least $3 bales. At
# least $4 of its bales have to be placed.
expect_quick() {
  clip=$1-$2.csv
  python3 "$helpers/draw_clip.py" "$1" "$2" > "$clip"
  run_within 10 "$clip" --min-bales "$3" --max-bales 9999 \
    -t micron=0.5 -t strength=4 -t yield=3 > catalog
  placed=$(head -n 1 catalog | cut -d ' ' -f 3 | tr -d ,)
  [ "$placed" -ge "$4" ] || { echo "$clip has only $placed bales in lots"; exit 1; }
}

# This one takes a minute if the large lot is added up again for each bale that it refuses.
expect_quick even 27 50 4972

for seed in 0 1 2 3 4 5; do
  expect_quick balanced "$seed" $((50 + 25 * (seed % 3))) 4970
done
