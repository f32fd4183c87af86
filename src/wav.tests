import codec

test "the header describes 16-bit mono at 22,050 samples a second" {
  expect codec.hex(header(3)) == "52494646" + "2a000000" + "57415645" + "666d7420" + "10000000"
    + "0100" + "0100" + "22560000" + "44ac0000" + "0200" + "1000" + "64617461" + "06000000"
}

test "the longest sound's sizes fit, and a longer one is refused" {
  expect header(2_147_483_625).le32(4) == 0xffff_fff6
  expect SampleCount.of(2_147_483_626) is none
}

test "samples are little-endian and signed" {
  expect codec.hex(encode([0.0, 1.0, -1.0])) == "0000ff7f0180"
}
