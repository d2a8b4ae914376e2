// Writes sound as a WAV file, in 16-bit stereo.
pub const sample_rate = 44_100
pub const header_bytes = 44
pub const frame_bytes = 4

pub fn encode(left: [F32], right: [F32]) -> List<u8> {
  require left.size == right.size

  data_bytes = u32(left.size * frame_bytes)
  var file = concat(["RIFF"])
  file.put_le32(header_bytes - 8 + data_bytes)
  file.extend("WAVEfmt ")
  file.put_le32(16)  // The size of the next six fields.
  file.put_le16(1)   // The samples are plain integers.
  file.put_le16(2)   // There are two channels.
  file.put_le32(sample_rate)
  file.put_le32(sample_rate * frame_bytes)
  file.put_le16(frame_bytes)
  file.put_le16(16)  // The bits in a sample.
  file.extend("data")
  file.put_le32(data_bytes)
  for at in 0..left.size {
    file.put_le16(quantized(left[at]))
    file.put_le16(quantized(right[at]))
  }

  file
}

fn quantized(sample: F32) -> u16 {
  u16.wrap((F64(sample) * 32767.0).round().to_int_clamped(-32767, 32767))
}

test "the header gives the sizes, and a sample that's too loud is clipped" {
  file = encode([0.0, 2.0], [-1.0, 0.5])
  expect file.le32(4) == 44 and file.le32(40) == 8
  expect file[header_bytes..] == [0, 0, 0x01, 0x80, 0xff, 0x7f, 0, 0x40]
}

test "a player is told that it's 16-bit stereo, at 44,100 frames a second" {
  file = encode([], [])
  expect file[..4] == "RIFF".bytes
    and file[8..16] == "WAVEfmt ".bytes
    and file[36..40] == "data".bytes
  expect [16, 24, 28].map(at => file.le32(at) else 0) == [16, 44_100, 176_400]
  expect [20, 22, 32, 34].map(at => file.le16(at) else 0) == [1, 2, 4, 16]
}
