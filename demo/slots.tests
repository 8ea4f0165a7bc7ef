// Both slots have README.md's first example, with the number 7.
fn flash_of_sevens() -> Flash {
  var log = BuoyLog.new(space, [thermometer]), flash = Flash {}
  for block in 0..40 {
    log.append(0, block * 256 * 60, List.filled_by(256, i => i32(i - 1800)))
  }

  for slot in 0..2 {
    var at = 0
    log.save(7, piece => flash.write(slot, edit at, piece))
  }

  flash
}

// The number and the latest time of what a slot opens as.
fn contents(flash: Flash, slot: Int) -> (Int, Int?)? {
  log = flash.open(slot) catch :damaged { return none }
  (read_label(flash.slots[slot]).number, log.latest_time(0))
}

test "wherever the power fails, the newest whole copy is the one that's opened" {
  before = flash_of_sevens()
  var buoy = Buoy { ..(open_newest(before) else panic("both slots are good")), slot: 0 }
  var after = copy before
  buoy.log.append(0, 614_400, List.filled_by(256, i => i32(16 * i)))
  buoy.save(edit after)
  expect after.slots[0] == before.slots[0] and contents(after, 1) == (8, 629_700)

  for cut in 0..=space {
    var flash = copy before
    flash.slots[1][..cut].copy_from(after.slots[1][..cut])
    chosen = open_newest(flash) else panic("the first slot is good")
    if flash == after {
      expect chosen.number == 8 and chosen.log.latest_time(0) == 629_700
    } else {
      expect chosen.number == 7 and chosen.log.latest_time(0) == 614_340
      expect contents(flash, 1) == if flash == before { (7, 614_340) } else { none }
    }
  }
}

test "blank flash has no log" { expect open_newest(Flash {}) is none }

test "a copy that needs more space isn't passed over for an older one" {
  var flash = flash_of_sevens(), at = 0
  BuoyLog.new(2 * space, [thermometer]).save(8, piece => flash.write(1, edit at, piece))
  expect open_newest(flash) fails :needs_space(8192)
}

fn Buoy.values(self) -> List<i32> { @log.readings(0).map(reading => reading.value) }

fn Buoy.append_and_save(edit self, time: Int, value: i32, edit flash: Flash) {
  @log.append(0, time, [value])
  @save(edit flash)
}

// Appends 10, 11 and so on to a new log, and saves after each. The odd copies go in slot 0.
fn after_saves(count: Size, edit flash: Flash) -> Buoy {
  var buoy = Buoy.boot(flash)
  for i in 0..count { buoy.append_and_save(60 * i, i32(10 + i), edit flash) }
  buoy
}

// What's left if the power fails `cut` bytes into the save that would have left `after`.
fn Flash.cut_short(self, after: Flash, cut: Size) -> Flash {
  var flash = copy self
  for slot in 0..2 { flash.slots[slot][..cut].copy_from(after.slots[slot][..cut]) }
  flash
}

test "a save spares the older copy if the newest has gone bad" {
  var before = Flash {}
  var buoy = after_saves(4, edit before)
  before.slots[1][100] ^= 1

  var after = copy before
  buoy.append_and_save(240, 14, edit after)
  for cut in 0..=space {
    flash = before.cut_short(after, cut)
    expected: List<i32> = if flash == after { [10, 11, 12, 13, 14] } else { [10, 11, 12] }
    expect Buoy.boot(flash).values() == expected
    expect flash.slots[0] == before.slots[0]
  }
}

test "a save that doesn't read back fails, and can be tried again" {
  var flash = Flash {}
  var buoy = after_saves(3, edit flash)
  third = flash.slots[0]
  flash.worn = [(100, 11)]
  expect buoy.append_and_save(180, 13, edit flash) fails _
  expect buoy.values() == [10, 11, 12, 13] and Buoy.boot(flash).values() == [10, 11, 12]

  flash.worn = []
  buoy.save(edit flash)
  expect flash.slots[0] == third and Buoy.boot(flash).values() == [10, 11, 12, 13]
}

test "two damaged slots don't pass for blank flash" {
  var flash = Flash {}
  var buoy = after_saves(4, edit flash)
  at = each(100, 0)
  for slot in 0..2 { flash.slots[slot][at] ^= 1 }
  expect Buoy.boot(flash) fails _

  buoy.save(edit flash)
  expect Buoy.boot(flash).values() == [10, 11, 12, 13]
}

test "nor does a first save that was cut short" {
  var whole = Flash {}
  expect after_saves(1, edit whole).values() == [10]
  flash = Flash {}.cut_short(whole, 60)
  expect Buoy.boot(flash) fails _
}
