// The WAV format, for one channel of 16-bit samples.

pub const sample_rate = 22_050

const header_size = 44

// A WAV file gives its size in 32 bits, which allows about 27 hours.
pub type SampleCount = Int where 0 <= it <= (0xffff_ffff - header_size) / 2

pub fn header(sample_count: SampleCount) -> List<u8> {
  var bytes = copy "RIFF".bytes
  bytes.put_le32(u32(header_size - 8 + 2 * sample_count))
  bytes.extend("WAVEfmt ")
  bytes.put_le32(16)  // The size of the rest of this chunk.
  bytes.put_le16(1)   // Plain PCM.
  bytes.put_le16(1)   // One channel.
  bytes.put_le32(sample_rate)
  bytes.put_le32(2 * sample_rate)  // Bytes a second.
  bytes.put_le16(2)                // Bytes a sample.
  bytes.put_le16(16)               // Bits a sample.
  bytes.extend("data")
  bytes.put_le32(u32(2 * sample_count))
  bytes
}

// Each sample has to be from -1 to 1.
pub fn encode(samples: [F64]) -> List<u8> {
  var bytes = List<u8>()
  for sample in samples {
    level = (sample * 32_767.0).round().to_int(-32_767, 32_767) else panic("the mix is too loud")
    bytes.put_le16(u16.wrap(level))  // Two's complement.
  }

  bytes
}
