import ./fixtures { lab_of, outline, snapshot_of }

fn rescued(lines: Str, changes: Str, time_left: Duration? = none) -> Text {
  room = lab_of(lines)
  outline(room, rescue(room, snapshot_of(room, changes), time_left))
}

test "a spare machine is got running after the others, in the room that they leave" {
  machines = "machine s 2G a spare; machine x 1G b"
  expect rescued("host a 2G; host b 1G; {machines}", "s@a! x@b!") == "resume x | resume s"
  expect rescued("host a 2G; host b 1G; {machines} -> a", "s@a! x@a!") == "resume x"
}

test "no other machine is moved to rescue a spare one" {
  lines = "host a 2G; host b 1G; machine x 1G b -> a; machine s 2G a"
  expect rescued(lines, "s@a! x@a") == "x>b | resume s"
  expect rescued("{lines} spare", "s@a! x@a") == ""
}

test "a spare machine runs on any host that has room, if there's time" {
  lines = "host a 1G; host b 1G; machine x 1G b -> a; machine s 1G a spare"
  expect rescued(lines, "s@a! x@a", each(none, some(10s))) == "s>b"
  expect rescued(lines, "s@a! x@a", 9s) == ""
}

test "a spare machine goes on to its desired host, unless another could resume there" {
  lines = "host a 1G; host b 2G; machine s 1G a -> b spare"
  expect rescued(lines, "s@a!") == "s>b"
  expect rescued(lines, "s@a!", 9s) == "resume s"
  expect rescued("{lines}; machine t 2G b spare", "s@a! t@b!") == "resume s, resume t"
}
