#!/bin/sh
# Checks all that an optimized build reads back from voyages of several sizes. The checksums come
# from earlier versions of the package, which took a bit from every block in each sweep. Where there
# are short blocks, the first checksum is of those answers with the bits that freed nothing put back.
set -e
stet build bench/voyage.stet -o tmp/voyage

# check KIB VOYAGES CHECKSUM ROOM [full]
check() {
  for reader in visit list; do
    printed=$(tmp/voyage "$1" "$2" $reader $5)
    if [ "$printed" != "checksum $3, room $4" ]; then
      echo "$1 KiB, $reader $5: $printed, and not $3 and $4"
      exit 1
    fi
  done
}

check 3 300 e12a5ae0f1bb74d4 2d32d073addcf064
check 40 30 672a6ad185ad0b3c 60c96d05b48f48b1
check 1024 3 27d02578dd992e45 2a7901a9a8406f65
check 65536 1 72083300b824f475 3dc18093a56a54aa

check 3 300 a7339cb91a3d28f8 4c97506608097800 full
check 40 30 0e4064bd6b61d7e4 0058535a5c448d00 full
check 1024 3 bdc4dbf45ff2e8ab 9c7ff54fab3e9a4f full
check 65536 1 530ebb698753ca75 a180ce7b2cd75bb6 full
