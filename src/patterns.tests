import ./samples { double, single }

test "a single has 8 digits and a double has 16, counting leading zeros" {
  (text, value) = each(
    ("0x3f800000", single(0x3f80_0000)),
    ("0x00000001", single(1)),
    ("0xffffffff", single(0xffff_ffff)),
    ("0x000000003f800000", double(0x3f80_0000)),
    ("0x0123456789abcdef", double(0x0123_4567_89ab_cdef)),
    ("0xffffffffffffffff", double(0xffff_ffff_ffff_ffff)),
  )
  expect parse(text) == value and in_hex(value) == text
}

test "any other count of digits is refused" {
  count = each(0..40)
  expect (parse("0x{each("0", "f").repeat(count)}") is not none) == (count is 8 | 16)
}

test "anything but hexadecimal digits is refused, even in the right number of bytes" {
  text = each("0x3f80000g", "0x+3f80000", "0x3f80_000", "0x1.8000p3", "0x3f8000é", "003f800000")
  expect parse(text) is none
}

test "what's written is read back" (value: Float) { expect parse(in_hex(value)) == value }
