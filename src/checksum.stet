// Saves a record with a checksum, so that damage to it is found when it's read.
import bytes { Anywhere, Bytes }
import crc

const size = 4

// Where a kind of record has its checksum.
pub type Side = front | back

pub fn encode<T: Bytes<Anywhere>>(record: T, side: Side) -> List<u8> {
  claim match side {
    :front => result.slice(4, result.size) == bytes.encode(record)
    :back => result.starts_with(bytes.encode(record))
  }

  // A record may be very large, so it's encoded where it will stay.
  start = if side is :front { size } else { 0 }
  var saved = List.filled(start, u8(0))
  bytes.encode_to(record, edit saved)
  sum = sum_of(saved[start..])
  match side {
    :front => saved[..size].copy_from(sum)
    :back => saved.extend(sum)
  }

  saved
}

// Returns none if it's damaged.
pub fn decode<T: Bytes<Anywhere>>(saved: [u8], side: Side) -> T? {
  if saved.size < size { return none }
  (sum, encoded) = match side {
    :front => (saved[..size], saved[size..])
    :back => (saved[saved.size - size..], saved[..saved.size - size])
  }

  if sum != sum_of(encoded) { return none }
  bytes.try_decode<T>(encoded)
}

fn sum_of(encoded: [u8]) -> [u8; size] { crc.crc32(0, encoded).be_bytes() }
