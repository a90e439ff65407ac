// How much the log holds. It's kept in a file beside the log, since a log that has lost its end
// looks just like one whose run was killed earlier.
import crc

// The number of the log's entries of each kind.
pub data Tally { listings: Size = 0, changes: Size = 0 }

// It's always the same size, so that it can be written over in place.
pub fn Tally.encode(self) -> List<u8> {
  var encoded = List<u8>()
  encoded.put_le64(u64(@listings))
  encoded.put_le64(u64(@changes))
  encoded.put_le32(crc.crc32(0, encoded))
  encoded
}

fn decode(encoded: [u8]) -> Tally? {
  if encoded.size != 20 or encoded.le32(16) != crc.crc32(0, encoded[..16]) { return none }
  Tally { listings: try Size.of(try encoded.le64(0)), changes: try Size.of(try encoded.le64(8)) }
}

// What a log may have lost: nothing, what became of some orders, or whole repairs too.
pub type Loss = nothing | changes | repairs

// Compares the tally of a log that has just been read with the one that was saved. That one is
// written after the log and isn't synced, so it may be behind, but it's never ahead.
pub fn Tally.loss_since(self, saved: [u8]) -> Loss {
  expected = decode(saved) else return :changes
  if @listings < expected.listings { return :repairs }
  if @changes < expected.changes { :changes } else { :nothing }
}

test "a log has lost whatever it holds less of than it did" (now: Tally, earlier: Tally) {
  loss = now.loss_since(earlier.encode())
  expect (loss is :repairs) == (now.listings < earlier.listings)
  expect (loss is :nothing) == (now.listings >= earlier.listings and now.changes >= earlier.changes)
}

test "a tally that's damaged doesn't vouch for the log" {
  tally = Tally { listings: 1, changes: 3 }
  var saved = tally.encode()
  at = each(0..20)
  if each(true, false) { saved.truncate(at) } else { saved[at] ^= 1 }
  expect tally.loss_since(saved) == :changes
}
