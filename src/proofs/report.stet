part of report

proof fn digits_by_logarithm(number: Int) {
  require 0 < number <= Int.max_value()
  claim decimal(number).size == number.ilog10() + 1
}

proof fn longer_numbers_are_wider(small: Int, large: Int) {
  require 0 <= small <= large
  claim 1 <= decimal(small).size <= decimal(large).size
  decreases large

  if small >= 10 { longer_numbers_are_wider(small / 10, large / 10) }
}
