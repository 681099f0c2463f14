// The binary score: the four bytes "PIT1", a big-endian CRC-32 of the rest, and then the Score in
// Stet's binary format.
import bytes
import crc
import ./score { Score }

const magic = "PIT1"
const header_size = 8

pub table Unreadable | message: Str {
  not_a_score        | "it isn't a binary score"
  damaged            | "the score is damaged"
  invalid            | "the score breaks a rule of the format"
}

pub fn encode(score: Score) -> List<u8> { framed(bytes.encode(score)) }

fn framed(body: [u8]) -> List<u8> {
  var file = copy magic.bytes
  file.put_be32(crc.crc32(0, body))
  file.extend(body)
  file
}

pub fn decode(file: [u8]) -> Score {
  if not file.starts_with(magic) { fail Unreadable.not_a_score }
  checksum = file.be32(magic.size) else fail Unreadable.damaged
  body = file[header_size..]
  if crc.crc32(0, body) != checksum { fail Unreadable.damaged }

  // This tests the claims of Score and Bar.
  bytes.try_decode<Score>(body) else fail Unreadable.invalid
}

// This is here for its claim: every score reads back from its file unchanged.
pub fn reads_back(score: Score) -> Bool {
  claim succeeds and result

  decode(encode(score)) == score
}
