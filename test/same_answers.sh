#!/bin/sh
# Checks all that an optimized build reads back from voyages of several sizes. The checksums come
# from the package as it was before it was tuned.
set -e
stet build bench/voyage.stet -o tmp/voyage

check() {
  for reader in visit list; do
    printed=$(tmp/voyage "$1" "$2" $reader)
    if [ "$printed" != "checksum $3" ]; then
      echo "$1 KiB, $reader: $printed, and not $3"
      exit 1
    fi
  done
}

check 3 300 cc8792f9ce6e2964
check 40 30 56e4034e19ba7bda
check 1024 3 423750d499787927
check 65536 1 e80ba4018dbb13ec
