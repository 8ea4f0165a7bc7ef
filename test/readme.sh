#!/bin/sh
# README.md's first example is demo/first.stet. It and demo/slots.stet print what README.md says.
set -e
mkdir -p tmp

# block HEADING KIND prints the first block of that kind after that heading.
block() {
  sed -n "/^$1/,\$p" README.md | sed "1,/^\`\`\`$2/d" | sed '/^```/,$d'
}

# check_output HEADING PROGRAM
check_output() {
  stet run "$2" > tmp/printed.txt
  block "$1" text | diff - tmp/printed.txt
}

block '## A first log' stet | sed 's|arctic/buoylog|buoylog|' | diff - demo/first.stet
check_output '## A first log' demo/first.stet
check_output '## Surviving a power cut' demo/slots.stet
