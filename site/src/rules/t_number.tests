test "a number's text, its segments and its key all spell the same" (serial: Serial) {
  spelled = number_of(serial)
  expect spelled.text == temporary_number(serial) and spelled.key == key_of(serial)
  expect serial_of(spelled) == serial and prefix.bytes == [letter]
}
