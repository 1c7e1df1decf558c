fn written(number: u64) -> List<u8> {
  var out = List.filled(room, u8(0))
  out.truncate(put(edit out, 0, number))
  out
}

test "any number is written as interpolation would" (number: u64) {
  expect written(number) == "{number}".bytes
}

test "a number on either side of gaining a digit is written as interpolation would" {
  number = u64(10).pow(each(0..20)) - u64(each(0, 1))
  expect written(number) == "{number}".bytes
}
