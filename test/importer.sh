#!/bin/sh
# A program that adds the package can be released, whatever its visitor, writer and reader do.
# These print, allocate and read the log again.
set -e
package=$(pwd)
folder=$(mktemp -d)
trap 'rm -rf "$folder"' EXIT
stet new "$folder/importer" tool empty
cd "$folder/importer"
rm -rf src/main.tests test
stet add "$package" arctic/buoylog
cat > src/main.stet <<'END'
import arctic/buoylog { BuoyLog, Sensor }

fn main() {
  var log = BuoyLog.new(4096, [Sensor { interval: 60, max_error: 8, max_calm_change: 200 }])
  log.append(0, 0, [1, 2, 3])
  var all = List<Int>()
  log.each_reading(0, r => {
    Console.print("{r.time}")
    log.each_reading(0, q => all.push(q.time + r.time))
  })

  Console.print("{all.size} {log.readings(0).size}")

  var saved = List<u8>(), at = 0
  log.save(1, piece => saved.extend(piece))
  opened = BuoyLog.open(4096, (edit buffer) => {
    Console.print("{at}")
    buffer[0] = saved[at]
    at += 1
    1
  })

  Console.print("{buoylog.read_label(saved).number} {opened.readings(0).size}")
}
END
stet release
