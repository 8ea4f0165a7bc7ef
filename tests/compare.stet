// Compares the log with its plain version, and with one that's restarted, on voyages of every kind.
// It's a program so that test/vectors.sh can run it on real vector instructions, which tests don't
// use.

import ./model { compare }
import ./recorded { version_1, version_2 }
import ./restarts { compare_restarts }
import ./voyages { Oddity, odd_voyage, voyage }

fn main() {
  version_1().check()
  version_2().check()
  for seed in 0..2000 { compare(voyage(u64(seed)), 1) }
  for seed in 0..100 { compare(voyage(u64(seed), 10), 10) }
  for seed in 0..1000 { compare(voyage(u64(seed)).with_set_backs(u64(seed)), 1) }
  for seed in 0..2000 { compare_restarts(voyage(u64(seed)), 1 + seed % 8) }
  for seed in 0..100 { compare_restarts(voyage(u64(seed), 10), 1 + seed % 8) }
  for seed in 0..1000 {
    compare_restarts(voyage(u64(seed)).with_set_backs(u64(seed)), 1 + seed % 8)
  }

  for oddity in Oddity.all {
    for seed in 0..3 + 6000 / oddity.appends {
      compare(odd_voyage(u64(seed), oddity), 1 + oddity.appends / 50)
      compare_restarts(odd_voyage(u64(seed), oddity), 1 + oddity.appends / 50)

      set_back = odd_voyage(u64(seed), oddity).with_set_backs(u64(seed))
      compare(set_back, 1 + oddity.appends / 50)
      compare_restarts(set_back, 1 + oddity.appends / 50)
    }
  }
}
