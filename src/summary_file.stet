// A summary's file is a signature, the summary in Stet's binary format, and a big-endian CRC-32 of
// both.
import bytes
import crc
import ./summary { Summary }

// The first byte isn't ASCII and the last is a newline, so a transfer as text spoils it.
const signature: [u8] = [0x89, 'T', 'C', 'H', '\r', '\n']
const checksum_size = 4

pub table Unreadable | message: Str {
  not_a_summary      | "it isn't a summary"
  damaged            | "it's damaged or incomplete"
  invalid            | "it holds an impossible summary, or is from a later version"
}

pub fn encode(summary: Summary) -> List<u8> {
  // A summary reads back as it was written.
  claim decode(result) == summary

  // Sorting makes equal summaries equal byte for byte, however they were put together.
  var sorted = copy summary
  sorted.sort_counts()
  var file = copy signature
  file.append(bytes.encode(sorted))
  file.put_be32(crc.crc32(0, file))
  file
}

pub fn decode(file: [u8]) -> Summary {
  if not file.starts_with(signature) { fail Unreadable.not_a_summary }
  end = file.size - checksum_size
  if end < signature.size or file.be32(end) != crc.crc32(0, file[..end]) { fail Unreadable.damaged }
  bytes.try_decode<Summary>(file[signature.size..end]) else fail Unreadable.invalid
}
