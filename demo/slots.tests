// Both slots have README.md's first example, with the number 7.
fn flash_of_sevens() -> Flash {
  var log = BuoyLog.new(space, [thermometer]), flash = Flash {}
  for block in 0..40 {
    log.append(0, block * 256 * 60, List.filled_by(256, i => i32(i - 1800)))
  }

  for slot in 0..2 {
    var at = 0
    log.save(7, piece => flash.write(slot, edit at, piece))
  }

  flash
}

// The number and the latest time of what a slot opens as.
fn contents(flash: Flash, slot: Int) -> (Int, Int?)? {
  log = flash.open(slot) catch :damaged { return none }
  (read_label(flash.slots[slot]).number, log.latest_time(0))
}

test "wherever the power fails, the newest whole copy is the one that's opened" {
  before = flash_of_sevens()
  var buoy = Buoy { ..(open_newest(before) else panic("both slots are good")), slot: 0 }
  var after = copy before
  buoy.log.append(0, 614_400, List.filled_by(256, i => i32(16 * i)))
  buoy.save(edit after)
  expect after.slots[0] == before.slots[0] and contents(after, 1) == (8, 629_700)

  for cut in 0..=space {
    var flash = copy before
    flash.slots[1][..cut].copy_from(after.slots[1][..cut])
    chosen = open_newest(flash) else panic("the first slot is good")
    if flash == after {
      expect chosen.number == 8 and chosen.log.latest_time(0) == 629_700
    } else {
      expect chosen.number == 7 and chosen.log.latest_time(0) == 614_340
      expect contents(flash, 1) == if flash == before { (7, 614_340) } else { none }
    }
  }
}

test "blank flash has no log" { expect open_newest(Flash {}) is none }

test "a copy that needs more space isn't passed over for an older one" {
  var flash = flash_of_sevens(), at = 0
  BuoyLog.new(2 * space, [thermometer]).save(8, piece => flash.write(1, edit at, piece))
  expect open_newest(flash) fails :needs_space(8192)
}
