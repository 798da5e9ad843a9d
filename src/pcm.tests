import ./wav_samples { little }

fn expect_scaled(format: Format, values: [Int], part: Size, whole: Size, wanted: [Int]) {
  var sample = values.flat_map(value => little(value, format.encoding.size))
  format.scale(edit sample, part, whole)
  expect sample == wanted.flat_map(value => little(value, format.encoding.size))
}

fn stereo(encoding: Encoding) -> Format { Format { encoding, rate: 48_000, channels: 2 } }

test "whole numbers round toward zero" {
  format = stereo(each(:int16, :int24, :int32))
  expect_scaled(format, [1000, -1000], 2, 3, [666, -666])
  expect_scaled(format, [1, -1], 9, 10, [0, 0])
}

test "the loudest values can be in the longest fade" {
  encoding: Encoding = each(:int16, :int24, :int32)
  top = 1 << (8 * encoding.size - 1)
  expect_scaled(stereo(encoding), [top - 1, -top], (1 << 31) - 1, 1 << 31, [top - 2, 1 - top])
}

test "bits that the header calls unused stay zero" {
  format = Format { ..stereo(:int32), extension: Extension { unused_bits: 8, speakers: 3 } }
  expect_scaled(format, [1000 * 256, -1000 * 256], 2, 3, [666 * 256, -666 * 256])
}

test "floats aren't clipped" {
  (values, wanted) = ([F32(6.0), -0.5], [F32(4.5), -0.375])
  expect_scaled(
    stereo(:float32),
    values.map(x => Int(x.bits())),
    3,
    4,
    wanted.map(x => Int(x.bits())),
  )
}

test "a float that's faded to nothing keeps its sign" {
  values = [F32(0.5), -0.5].map(x => Int(x.bits()))
  expect_scaled(stereo(:float32), values, 0, 1, [0, 0x8000_0000])
}
