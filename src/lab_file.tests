const sample = """
  class-in 15m  # Comments and blank lines are skipped.
  speed 100M
  transfers 3

  host a 8G transfers 2
  host b 1536M
  machine x 4G a -> b
  machine y 512M b in-use
  """

test "reads every kind of line" {
  x = Machine { id: 0, size: 4096 }
  y = Machine { id: 1, size: 512 }
  expect parse(sample) == Lab {
    hosts: [
      HostEntry { name: "a", memory: 8192, transfers: 2 },
      HostEntry { name: "b", memory: 1536, transfers: 1 },
    ],
    machines: [
      MachineEntry { name: "x", machine: x, current: 0, desired: 1 },
      MachineEntry { name: "y", machine: y, current: 1, desired: 1, starts_in_use: true },
    ],
    class_in: 15m,
    speed: 100,
    transfers: 3,
  }
}

test "reads the spare mark, and tells it from a host of that name" {
  (placement, is_spare) =
    each(("a spare", true), ("a -> b spare", true), ("spare", false), ("a -> spare", false))
  entry = parse("{sample}\nhost spare 1G\nmachine z 1G {placement}").machines[2]
  expect entry.is_spare == is_spare and not entry.starts_in_use
}

test "reads a file that was saved on Windows" {
  expect parse("\u{feff}" + sample.replace("\n", "\r\n")) == parse(sample)
}

fn complaint(text: Str) -> Text? {
  _ = parse(text) catch e { return e.message }
  none
}

test "says which line is wrong, and why" {
  (line, message) = each(
    ("hots c 1G", "expected class-in, speed, transfers, host, machine or team"),
    ("host c", "expected host NAME SIZE [transfers COUNT]"),
    ("host a 1G", "a is given twice"),
    ("host c 0G", "0G isn't a size such as 512M or 4G"),
    ("host c 8", "8 isn't a size such as 512M or 4G"),
    ("host c 9223372036854775807G", "9223372036854775807G isn't a size such as 512M or 4G"),
    ("host c 1G transfers 0", "0 isn't a count of 1 or more"),
    ("host \u{1b}c 1G", "a name can't contain a control character"),
    ("machine x 1G a", "x is given twice"),
    ("machine z 1G a -> c", "no host above this line is called c"),
    ("machine z 1G a -> b inuse", "expected machine NAME SIZE HOST [-> HOST] [in-use | spare]"),
    ("machine z 1G a spare spare", "expected machine NAME SIZE HOST [-> HOST] [in-use | spare]"),
    ("machine z 1G a -> b in-use spare", "a machine can't be both in-use and spare"),
    ("machine z 1G a spare in-use", "a machine can't be both in-use and spare"),
    ("machine z 1025M b", "z overfills b by 1M"),
    ("speed 1G", "speed is given twice"),
    ("class-in -1s", "-1s isn't a time such as 90s or 15m"),
  )

  expect complaint("{sample}\n{line}") == "line 9: {message}"
}

test "reads teams in the order of the file" {
  expect parse("{sample}\nmachine z 1G a\nteam red z x\nteam y y").teams
    == [Team { name: "red", members: [2, 0] }, Team { name: "y", members: [1] }]
}

test "says which team is wrong, and why" {
  (line, message) = each(
    ("team", "expected team NAME MACHINE..."),
    ("team blue  # y", "expected team NAME MACHINE..."),
    ("team blue z\nmachine z 1G a", "no machine above this line is called z"),
    ("team red y", "red is given twice"),
    ("team blue y x", "x is already in a team"),
    ("team blue y y", "y is already in a team"),
    ("team blue y s", "s is spare, so can't be in a team"),
    ("team \u{1b}blue y", "a name can't contain a control character"),
  )

  expect complaint("{sample}\nmachine s 1G a spare\nteam red x\n{line}") == "line 11: {message}"
}

expect complaint("{sample}\nmachine z 1G b") is none
expect complaint("speed 1G") == "there's no `class-in TIME` line"
expect complaint("class-in 1m") == "there's no `speed SIZE` line"

test "a damaged file is refused, or describes machines that fit" (position: u16, new_byte: u8) {
  var damaged = copy sample.bytes
  damaged[Int(position) % damaged.size] = new_byte
  parsed = parse(damaged.utf8_lossy()) catch _ { return }
  for id, host in parsed.hosts {
    residents = parsed.machines.filter(entry => entry.current == id)
    expect residents.sum(entry => entry.machine.size) <= host.memory
  }
}
