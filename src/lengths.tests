expect Length.read("3:45") == Length { seconds: 225 }
expect Length.read("90:00") == Length { seconds: 5400 }
expect Length.read("1:30:00") == Length { seconds: 5400 }
expect Length.read(each("", "4", "0:00", "3:5", "3:60", "-3:00", "3:", ":30", "1:00:00:00")) is none
expect Length.read("9223372036854775807:00") is none

expect Gap.read("0:20") == Gap { seconds: 20 } and Gap.read("1:00:05") == Gap { seconds: 3605 }
expect Gap.read(each("0:00", "0:00:00")) == no_gap

expect Gap.read(each("", "0", "20", "20s", "0:5", "0:60", "-0:20", "+0:20", ":20", "0:00:00:20"))
  is none

expect Gap.read("9223372036854775807:00") is none

expect format(0) == "0:00" and format(3599) == "59:59" and format(3600) == "1:00:00"

test "a length reads back as it's printed" (length: Length) {
  expect Length.read("{length}") == length
}

test "a gap reads back as it's printed" (gap: Gap) { expect Gap.read("{gap}") == gap }
