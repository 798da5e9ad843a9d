// How a recording's sound is stored. A sample is one moment of it, with a value for each channel.

pub table Encoding | size: Int | is_float: Bool {
  int16            | 2         | false
  int24            | 3         | false
  int32            | 4         | false
  float32          | 4         | true
}

// What an extensible header adds: how many of each value's lowest bits are always zero, and which
// speakers the channels are for.
pub data Extension { unused_bits: Size, speakers: u32 }

// Samples in a second.
pub type Rate = Int where 1 <= it <= 0xffff_ffff

pub data Format { encoding: Encoding, rate: Rate, channels: u16, extension: Extension? = none }
  where channels > 0

pub fn Format.sample_size(self) -> Int { @channels * @encoding.size }
