fn numberless(text: Str, max_bytes: Size) -> Text { without_numbers(text, max_bytes).utf8_lossy() }

test numberless {
  "12:00:07.5 took 31ms", 99   => "0:0:0.0took0ms"
  "id=a3f9 at 0x7ffe beef", 99 => "id=0at0beef"
  "no numbers", 99             => "no numbers"
  "took 1200 ms", 4            => "took"
  "took 1200 ms", 5            => "took0"
  "took 1200 ms", 6            => "took0m"
  "id=abcdef1", 4              => "id=0"
  "0xff 0xyz 0x", 99           => "00xyz0x"
  "640x480", 99                => "0x0"
  "worker-5-dead", 99          => "worker-0-dead"
  "at  -5  and  +5  ", 99      => "at-0and+0"
  "a  -  5", 99                => "a  -0"
  "a\t5\tb  c", 99             => "a\t0\tb  c"
  "at      -5", 4              => "at-0"
  "at      -x", 4              => "at  "
  "at      x5", 4              => "at  "
}

test "only a whole UUID is one number" {
  expect numberless("(af4f3629-4e1e-40fe-dead-3523fdd1d4f5)", 99) == "(0)"
  expect numberless("(af4f3629-4e1e-40fe-dead-3523fdd1d4f)", 99) == "(0-0-0-dead-0)"
  expect numberless("af4f3629 4e1e 40fe dead 3523fdd1d4f5", 99) == "000dead0"
}
