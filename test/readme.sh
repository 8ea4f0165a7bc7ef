#!/bin/sh
# README.md's example of two slots is demo/slots.stet, and prints what README.md says.
set -e
mkdir -p tmp

# block KIND prints the first block of that kind in the section on saving.
block() {
  sed -n '/^## Saving and opening/,$p' README.md | sed "1,/^\`\`\`$1/d" | sed '/^```/,$d'
}

block stet | sed 's|arctic/buoylog|buoylog|' | diff - demo/slots.stet
stet run demo/slots.stet > tmp/slots.txt
block text | diff - tmp/slots.txt
