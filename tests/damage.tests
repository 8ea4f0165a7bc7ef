// Damages a copy in every small way, for the tests of opening and of checking.

import buoylog { BadCopy }

// Expects `read` to refuse the copy if it's cut to any shorter length, or has any one byte changed.
pub fn expect_damage_is_refused(good: [u8], read: fn([u8]) fails BadCopy) {
  var bytes = copy good
  change = each(u8(1), 3, 0x80, 0xff)
  for at in 0..good.size {
    expect read(good[..at]) fails :damaged

    bytes[at] ^= change
    if at < 8 { expect read(bytes) fails :not_a_log } else { expect read(bytes) fails :damaged }
    bytes[at] = good[at]
  }
}
