#!/bin/sh
# README.md's two programs are in demo/, and print what README.md says.
set -e
mkdir -p tmp

# block HEADING KIND prints the first block of that kind after that heading.
block() {
  sed -n "/^$1/,\$p" README.md | sed "1,/^\`\`\`$2/d" | sed '/^```/,$d'
}

# check HEADING PROGRAM
check() {
  block "$1" stet | sed 's|arctic/buoylog|buoylog|' | diff - "$2"
  stet run "$2" > tmp/printed.txt
  block "$1" text | diff - tmp/printed.txt
}

check '# buoylog' demo/first.stet
check '## Saving and opening' demo/slots.stet
