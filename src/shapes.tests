fn numberless(text: Str, max_bytes: Size) -> Text { without_numbers(text, max_bytes).utf8_lossy() }

test numberless {
  "12:00:07.5 took 31ms", 99   => "0:0:0.0 took 0ms"
  "id=a3f9 at 0x7ffe beef", 99 => "id=0 at 0 beef"
  "no numbers", 99             => "no numbers"
  "took 1200 ms", 5            => "took "
  "took 1200 ms", 6            => "took 0"
  "took 1200 ms", 8            => "took 0 m"
  "id=abcdef1", 4              => "id=0"
  "0xff 0xyz 0x", 99           => "0 0xyz 0x"
  "640x480", 99                => "0x0"
  "worker-5-dead", 99          => "worker-0-dead"
}

test "only a whole UUID is one number" {
  expect numberless("(af4f3629-4e1e-40fe-dead-3523fdd1d4f5)", 99) == "(0)"
  expect numberless("(af4f3629-4e1e-40fe-dead-3523fdd1d4f)", 99) == "(0-0-0-dead-0)"
  expect numberless("af4f3629 4e1e 40fe dead 3523fdd1d4f5", 99) == "0 0 0 dead 0"
}
