#!/bin/sh
# The tests run parallel loops in order. This runs a tenth of the benchmark on real threads, and
# expects the figures that the package gave before it was tuned, when it had none.
set -e
work=$(mktemp -d)
trap 'rm -rf "$work"' EXIT
stet build bench/server.stet -o "$work/server"
"$work/server" 10 > "$work/figures"
diff - "$work/figures" <<'END'
Stats { faults: 138, swap_outs: 23795, empty_pages_offered: 0, collections: 18, collection_faults: 0, passes: 0, pass_faults: 0, objects: 786831, resident_pages: 6553, swapped_pages: 23657 }
Stats { faults: 1181646, swap_outs: 1278778, empty_pages_offered: 12752, collections: 96, collection_faults: 0, passes: 0, pass_faults: 0, objects: 2646320, resident_pages: 4915, swapped_pages: 97132 }
Stats { faults: 1353759, swap_outs: 1446414, empty_pages_offered: 17229, collections: 97, collection_faults: 172113, passes: 0, pass_faults: 0, objects: 788956, resident_pages: 4915, swapped_pages: 37344 }
checksum 4798829732539067927
                       bookmarking     ordinary
collections                     97           97
passes                           0            0
page faults                148,770    1,053,248
  in collections            21,411      974,170
  in passes                      0            0
  in the program           127,359       79,078
pages written to swap      160,783    1,059,152
empty pages offered            406            0
pages left in swap           3,866        2,931
objects left                81,911       81,911
END
