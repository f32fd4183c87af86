import codec

test "the header describes 16-bit mono at 22,050 samples a second" {
  expect codec.hex(header(3)[..12]) == "524946462a00000057415645"
  expect codec.hex(header(3)[12..36]) == "666d742010000000010001002256000044ac000002001000"
  expect codec.hex(header(3)[36..]) == "6461746106000000"
}

test "the longest sound's sizes fit, and a longer one is refused" {
  expect header(2_147_483_625).le32(4) == 0xffff_fff6
  expect SampleCount.of(2_147_483_626) is none
}

test "samples are little-endian and signed" {
  expect codec.hex(encode([0.0, 1.0, -1.0])) == "0000ff7f0180"
}
