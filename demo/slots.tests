import buoylog { Label }
import crc
import random
import sim
import /tests/copies { checked, opened, saved, seal }
import /tests/samples { first_example, full, refusal_of }

// Both slots have README.md's first example, with the number 7.
fn flash_of_sevens() -> Flash {
  log = first_example()
  var flash = Flash {}
  for slot in 0..2 {
    var at = 0
    log.save(7, piece => flash.write(slot, edit at, piece))
  }

  flash
}

// The number and the latest time of what a slot opens as.
fn contents(flash: Flash, slot: Int) -> (Int, Int?)? {
  log = flash.open(slot) catch :damaged { return none }
  (read_label(flash.slots[slot]).number, log.latest_time(0))
}

test "wherever the power fails, the newest whole copy is the one that's opened" {
  before = flash_of_sevens()
  var buoy = Buoy { ..Buoy.boot(before), slot: 0 }
  var after = copy before
  buoy.log.append(0, 614_400, full)
  buoy.save(edit after)
  expect after.slots[0] == before.slots[0] and contents(after, 1) == (8, 629_700)

  for cut in 0..=space {
    var flash = copy before
    flash.slots[1][..cut].copy_from(after.slots[1][..cut])
    chosen = Buoy.boot(flash)
    if flash == after {
      expect chosen.number == 8 and chosen.log.latest_time(0) == 629_700
    } else {
      expect chosen.number == 7 and chosen.log.latest_time(0) == 614_340
      expect contents(flash, 1) == if flash == before { (7, 614_340) } else { none }
    }
  }
}

test "blank flash begins a new log" {
  buoy = Buoy.boot(Flash {})
  expect buoy.number == 0 and buoy.log.latest_time(0) is none
}

test "a copy that needs more space isn't passed over for an older one" {
  var flash = flash_of_sevens(), at = 0
  BuoyLog.new(2 * space, [thermometer]).save(8, piece => flash.write(1, edit at, piece))
  expect Buoy.boot(flash) fails :needs_space(8192)
}

fn Buoy.values(self) -> List<i32> { @log.readings(0).map(reading => reading.value) }

fn Buoy.append_and_save(edit self, time: Int, value: i32, edit flash: Flash) {
  @log.append(0, time, [value])
  @save(edit flash)
}

// Appends 10, 11 and so on to a new log, and saves after each. The odd copies go in slot 0.
fn after_saves(count: Size, edit flash: Flash) -> Buoy {
  var buoy = Buoy.boot(flash)
  for i in 0..count { buoy.append_and_save(60 * i, i32(10 + i), edit flash) }
  buoy
}

// What's left if the power fails `cut` bytes into the save that would have left `after`.
fn Flash.cut_short(self, after: Flash, cut: Size) -> Flash {
  var flash = copy self
  for slot in 0..2 { flash.slots[slot][..cut].copy_from(after.slots[slot][..cut]) }
  flash
}

test "a save spares the older copy if the newest has gone bad" {
  var before = Flash {}
  var buoy = after_saves(4, edit before)
  before.slots[1][100] ^= 1

  var after = copy before
  buoy.append_and_save(240, 14, edit after)
  for cut in 0..=space {
    flash = before.cut_short(after, cut)
    expected: List<i32> = if flash == after { [10, 11, 12, 13, 14] } else { [10, 11, 12] }
    expect Buoy.boot(flash).values() == expected
    expect flash.slots[0] == before.slots[0]
  }
}

test "a save that doesn't read back fails, and can be tried again" {
  var flash = Flash {}
  var buoy = after_saves(3, edit flash)
  third = flash.slots[0]
  flash.worn = [(100, 11)]
  expect buoy.append_and_save(180, 13, edit flash) fails SaveFailed {}
  expect buoy.values() == [10, 11, 12, 13] and Buoy.boot(flash).values() == [10, 11, 12]

  flash.worn = []
  buoy.save(edit flash)
  expect flash.slots[0] == third and Buoy.boot(flash).values() == [10, 11, 12, 13]
}

test "two damaged slots don't pass for blank flash" {
  var flash = Flash {}
  var buoy = after_saves(4, edit flash)
  at = each(100, 0)
  for slot in 0..2 { flash.slots[slot][at] ^= 1 }
  expect Buoy.boot(flash) fails NoGoodCopy {}

  buoy.save(edit flash)
  expect Buoy.boot(flash).values() == [10, 11, 12, 13]
}

test "nor does a first save that was cut short" {
  var whole = Flash {}
  expect after_saves(1, edit whole).values() == [10]
  var flash = Flash {}.cut_short(whole, 60)
  expect Buoy.boot(flash) fails NoGoodCopy {}

  var buoy = Buoy.begin_again(edit flash)
  expect Buoy.boot(flash) fails NoGoodCopy {}
  buoy.append_and_save(600, 20, edit flash)
  expect Buoy.boot(flash).values() == [20]
}

test "a copy from before beginning again never comes back" {
  var before = Flash {}
  _ = after_saves(4, edit before)
  for slot in 0..2 { before.slots[slot][0] ^= 1 }
  var buoy = Buoy.begin_again(edit before)
  buoy.append_and_save(600, 20, edit before)

  var after = copy before
  buoy.save(edit after)
  expect Buoy.boot(before.cut_short(after, 1)).values() == [20]
}

test "a save outranks an old copy that has become good again" {
  var flash = Flash {}
  _ = after_saves(4, edit flash)
  flash.slots[1][100] ^= 1
  var buoy = Buoy.boot(flash)

  for slot in 0..2 { flash.slots[slot][100] ^= 1 }
  buoy.append_and_save(180, 20, edit flash)
  expect Buoy.boot(flash).values() == [10, 11, 12, 20]
}

// The fourth copy is in slot 1.
const fourth_size = 228

test "a label by itself is refused for its space first, and then as cut short" {
  var flash = Flash {}
  _ = after_saves(4, edit flash)
  label = flash.slots[1][..48]
  expect refusal_of(() => opened(label, 4095)) == "the saved log needs 4096 bytes"
  expect refusal_of(() => opened(label, 4096)) == "the copy is damaged or cut short"
  expect refusal_of(() => opened([0; 48], 4096)) == "this isn't a saved log"
}

test "a forgery that passes the check and doesn't open is passed over by a boot" {
  var flash = Flash {}
  expect saved(after_saves(4, edit flash).log, 4) == flash.slots[1][..fourth_size]
  label = Label { number: 4, space: 4096, free_space: 3744, sensor_count: 1 }
  expect checked(flash.slots[1]) == label

  flash.slots[1][108] = 1  // The first block's sensor.
  seal(edit flash.slots[1][..fourth_size])
  expect checked(flash.slots[1]) == label
  expect flash.open(1) fails :damaged
  expect Buoy.boot(flash).values() == [10, 11, 12]
}

test "a later format stops both a boot and a save, and no slot changes" {
  var flash = Flash {}
  var buoy = after_saves(4, edit flash)
  flash.slots[1].store_le32(8, 3)
  flash.slots[1].store_le32(44, crc.crc32(0, flash.slots[1][..44]))
  expect refusal_of(() => checked(flash.slots[1]))
    == "the copy has format 3, and this release only knows up to 2"

  before = copy flash
  expect Buoy.boot(flash) fails :later_format(3)
  expect buoy.save(edit flash) fails :later_format(3)
  expect flash == before
}

test "a save and its checks allocate nothing" {
  var flash = flash_of_sevens()
  var buoy = Buoy.boot(flash)
  flash.slots[buoy.slot][100] ^= each(u8(0), 1)
  expect sim.bytes_allocated(() => buoy.save(edit flash)) == 0
}

test "flash isn't blank if any one byte isn't 255" (slot: Bool, at: u16, byte: u8) {
  var flash = Flash {}
  flash.slots[Int(slot)][each(Int(at) % space, space - 1)] = byte
  if byte == 255 {
    expect Buoy.boot(flash).values() == []
  } else {
    expect Buoy.boot(flash) fails NoGoodCopy {}
  }
}

// What a slot really opens as, whatever the buoy believes of it.
fn Flash.values(self, slot: Int) -> List<i32>? {
  log = @open(slot) catch :not_a_log | :damaged { return none }
  log.readings(0).map(reading => reading.value)
}

// Mostly a few places, so that one mishap may undo another.
fn draw_place(edit rng: random.Rng) -> Size {
  [0, 1, label_size, 100, rng.below(400), rng.below(space)][rng.below(6)]
}

// None, one byte, or all from some place on, which then keep what a slot had.
fn draw_worn(flash: Flash, edit rng: random.Rng) -> List<(Size, u8)> {
  place = draw_place(edit rng)
  stale = flash.slots[rng.below(2)]
  match rng.below(5) {
    0 => [(place, u8(rng.below(256)))]
    1 => List.filled_by(space - place, i => (Size(place + i), stale[place + i]))
    else => []
  }
}

// Boots, unless there's nothing to boot from, which it has to be told.
fn checked_boot(flash: Flash) -> Buoy? {
  good = [0, 1].filter_map(slot => flash.values(slot))
  is_blank = flash.slots == Flash {}.slots
  if good.is_empty() and not is_blank {
    expect Buoy.boot(flash) fails NoGoodCopy {}
    return none
  }

  buoy = Buoy.boot(flash)
  expect if is_blank { buoy.values().is_empty() } else { good.has(buoy.values()) }
  buoy
}

// A good copy that isn't touched survives a power cut at any byte.
fn Buoy.checked_save(edit self, step: Int, edit flash: Flash) {
  before = copy flash
  good = [0, 1].filter(slot => before.values(slot) is not none)
  var is_saved = true
  @append_and_save(60 * step, i32(step), edit flash) catch SaveFailed(_) { is_saved = false }
  expect good.is_empty() or good.any(slot => flash.slots[slot] == before.slots[slot])
  expect is_saved or not flash.worn.is_empty()
  if is_saved { expect Buoy.boot(flash).values() == @values() }
}

test "whatever goes wrong, a save spares a good copy, and no loss goes untold" (seed: u64) {
  var rng = random.new(seed), flash = Flash {}
  var buoy = Buoy.boot(flash)
  for step in 0..40 {
    if rng.below(3) == 0 { flash.slots[rng.below(2)][draw_place(edit rng)] ^= 1 }
    flash.worn = draw_worn(flash, edit rng)
    before = copy flash
    buoy.checked_save(step, edit flash)
    if rng.below(4) == 0 {
      flash = before.cut_short(flash, draw_place(edit rng))
      buoy = checked_boot(flash) else Buoy.begin_again(edit flash)
    }
  }
}
