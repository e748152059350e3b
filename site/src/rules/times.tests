test read_time {
  "0 ms"                           => 0
  "0.2 ms"                         => 1
  "120ms"                          => 120
  "1,100 ms"                       => 1_100
  " 0.4S "                         => 400
  ".5 s"                           => 500
  "1.1 s"                          => 1_100
  "1.2 sec"                        => 1_200
  "1.8초"                          => 1_800
  "2 초"                           => 2_000
  "1.0000 s"                       => 1_000
  "60.0001 s"                      => 60_001
  "0.00000000000000000000000001 s" => 1
}

test "a time needs a number and a unit, and nothing else" {
  expect read_time(each("", "2", "ms", ". s", "1. s", "1,5 s", "1.2.3 s", "-1 s", "1 2 s", "2 m"))
    is none
  expect read_time(
    each("1e3 ms", "2 s ago", "3초과", "9223372036854775807.5 ms", "9223372036854776 s")
  ) is none
}

test "a time is rounded up to whole milliseconds, in any unit" (microseconds: u32) {
  expected = Int(microseconds).ceil_div(1000)
  in_ms = "{microseconds / 1000}.{Int(microseconds % 1000).zero_pad(3)}"
  in_seconds = "{microseconds / 1_000_000}.{Int(microseconds % 1_000_000).zero_pad(6)}"
  for typed in ["{in_ms} ms", "{in_seconds}s", "{in_seconds} sec", "{in_seconds}초"] {
    expect read_time(typed) == expected
  }
}

test "a time or a limit reads back as it's shown" (time: Time) {
  expect read_time(time_text(time)) == time and read_time(limit_text(time)) == time
}

expect limit_text(2_000) == "2 s" and limit_text(1_799) == "1,799 ms"

test "a line's time is found after any text, without a panic" (text: Text) {
  expect cut_time("{text} 5 ms") is not none
}
