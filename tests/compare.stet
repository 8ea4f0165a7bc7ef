// Compares the log with its plain version on voyages of every kind. It's a program so that
// test/vectors.sh can run it on real vector instructions, which tests don't use.

import ./model { compare }
import ./voyages { Oddity, odd_voyage, voyage }

fn main() {
  for seed in 0..2000 { compare(voyage(u64(seed)), 1) }
  for seed in 0..100 { compare(voyage(u64(seed), 10), 10) }
  for oddity in Oddity.all {
    for seed in 0..3 + 6000 / oddity.appends {
      compare(odd_voyage(u64(seed), oddity), 1 + oddity.appends / 50)
    }
  }
}
