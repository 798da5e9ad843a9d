// How a recording's sound is stored. A sample is one moment of it, with a value for each channel.

pub table Encoding | size: Int | is_float: Bool {
  int16            | 2         | false
  int24            | 3         | false
  int32            | 4         | false
  float32          | 4         | true
}

// What an extensible header adds: how many of each value's lowest bits are always zero, and which
// speakers the channels are for.
pub data Extension { unused_bits: Size, speakers: u32 }

// Samples in a second.
pub type Rate = Int where 1 <= it <= 0xffff_ffff

pub data Format { encoding: Encoding, rate: Rate, channels: u16, extension: Extension? = none }
  where channels > 0

pub fn Format.sample_size(self) -> Int { @channels * @encoding.size }

// Multiplies each channel of one sample by `part / whole`. Whole numbers round toward zero.
pub fn Format.scale(self, edit sample: [u8], part: Size, whole: Size) {
  require part < whole

  size = @encoding.size
  unused_bits = @extension?.unused_bits else 0
  for channel in 0..Int(@channels) {
    edit bytes = sample[channel * size..(channel + 1) * size]
    stored = load_signed(bytes)
    if @encoding.is_float {
      value = F64(F32.from_bits(u32.wrap(stored)))
      store(edit bytes, F32(value * F64(part) / F64(whole)).bits())
    } else {
      value = stored >> unused_bits
      store(edit bytes, (value * part / whole) << unused_bits)
    }
  }
}

// Values are in two's complement, with the lowest byte first.
fn load_signed(bytes: [u8]) -> Int {
  var value = Int(i8.wrap(bytes[bytes.size - 1]))
  for byte in reverse bytes[..bytes.size - 1] { value = 256 * value + byte }
  value
}

fn store(edit bytes: [u8], value: Int) {
  for at in 0..bytes.size { bytes[at] = u8.wrap(value >> (8 * at)) }
}
