// Reads the technician's description of a lab. README.md gives the format.
import time
import ./lab {
  HostEntry, HostId, Lab, Machine, MachineEntry, MachineId, Megabytes, Team, TransferLimit,
  size_text,
}

pub data Invalid { message: Text }

// The lines that have been read so far.
type Draft {
  hosts: List<HostEntry> = [],
  host_ids: Map<Text, HostId> = Map(),
  used: List<Int> = [],
  machines: List<MachineEntry> = [],
  machine_ids: Map<Text, MachineId> = Map(),
  teams: List<Team> = [],
  team_names: Set<Text> = Set(),
  in_teams: Set<MachineId> = Set(),
  class_in: Duration? = none,
  speed: Megabytes? = none,
  transfers: TransferLimit? = none,
}

// The current placement has to fit in the hosts' memory, but the desired one doesn't.
pub fn parse(text: Str) -> Lab {
  var draft = Draft {}
  for index, line in text.trim_prefix("\u{feff}").lines() {
    draft.add_line(line.cut('#').0.words().list()) catch e {
      fail Invalid { message: "line {index + 1}: {e.message}" }
    }
  }

  class_in = draft.class_in else fail Invalid { message: "there's no `class-in TIME` line" }
  speed = draft.speed else fail Invalid { message: "there's no `speed SIZE` line" }
  Lab {
    hosts: draft.hosts,
    machines: draft.machines,
    teams: draft.teams,
    class_in,
    speed,
    transfers: draft.transfers,
  }
}

fn Draft.add_line(edit self, words: [Str]) {
  match words {
    [] => {}
    ["class-in", span] => set_once(edit @class_in, parse_time(span), "class-in")
    ["speed", size] => set_once(edit @speed, parse_size(size), "speed")
    ["transfers", count] => set_once(edit @transfers, parse_limit(count), "transfers")
    ["host", name, size] => @add_host(name, parse_size(size), 1)
    ["host", name, size, "transfers", count] =>
      @add_host(name, parse_size(size), parse_limit(count))
    ["machine", name, size, ..] => @add_machine(name, parse_size(size), words[3..])
    ["team", name, _, ..] => @add_team(name, words[2..])
    [keyword, ..] => fail malformed(keyword)
  }
}

fn Draft.add_host(edit self, name: Str, memory: Megabytes, transfers: TransferLimit) {
  check_name(name, is_taken: @host_ids.has(name))
  @host_ids[name] = @hosts.size
  @hosts.push(HostEntry { name, memory, transfers })
  @used.push(0)
}

fn Draft.add_machine(edit self, name: Str, size: Megabytes, placement: [Str]) {
  (source, target, marks) = match placement {
    [from, "->", to, ..] => (from, to, placement[3..])
    [host, ..] => (host, host, placement[1..])
    [] => fail malformed("machine")
  }

  (starts_in_use, is_spare) = match marks {
    [] => (false, false)
    ["in-use"] => (true, false)
    ["spare"] => (false, true)
    ["in-use", "spare"] | ["spare", "in-use"] => fail Invalid {
      message: "a machine can't be both in-use and spare",
    }
    else => fail malformed("machine")
  }

  (current, desired) = (@host_id(source), @host_id(target))
  check_name(name, is_taken: @machine_ids.has(name))
  excess = @used[current] + size - @hosts[current].memory
  if excess > 0 {
    fail Invalid { message: "{name} overfills {@hosts[current].name} by {size_text(excess)}" }
  }

  @used[current] += size
  @machine_ids[name] = @machines.size
  machine = Machine { id: @machines.size, size }
  @machines.push(MachineEntry { name, machine, current, desired, starts_in_use, is_spare })
}

fn Draft.add_team(edit self, name: Str, member_names: [Str]) {
  check_name(name, is_taken: @team_names.has(name))
  var members = List<MachineId>()
  for member in member_names {
    id = @machine_ids.get(member)
      else fail Invalid { message: "no machine above this line is called {member}" }
    if @machines[id].is_spare {
      fail Invalid { message: "{member} is spare, so can't be in a team" }
    }

    if @in_teams.has(id) { fail Invalid { message: "{member} is already in a team" } }
    @in_teams.add(id)
    members.push(id)
  }

  @team_names.add(name)
  @teams.push(Team { name, members })
}

fn Draft.host_id(self, name: Str) -> HostId {
  @host_ids.get(name) else fail Invalid { message: "no host above this line is called {name}" }
}

fn check_name(name: Str, is_taken: Bool) {
  if name.chars.any(letter => letter.is_unsafe_to_print()) {
    fail Invalid { message: "a name can't contain a control character" }
  }

  if is_taken { fail Invalid { message: "{name} is given twice" } }
}

fn set_once<T>(edit setting: T?, take value: T, keyword: Str) {
  if setting is not none { fail Invalid { message: "{keyword} is given twice" } }
  setting = value
}

fn malformed(keyword: Str) -> Invalid { Invalid { message: "expected {form_of(keyword)}" } }

table form_of(keyword: Str) -> Str {
  "class-in"  => "class-in TIME"
  "speed"     => "speed SIZE"
  "transfers" => "transfers COUNT"
  "host"      => "host NAME SIZE [transfers COUNT]"
  "machine"   => "machine NAME SIZE HOST [-> HOST] [in-use | spare]"
  "team"      => "team NAME MACHINE..."
  else        => "class-in, speed, transfers, host, machine or team"
}

fn parse_time(word: Str) -> Duration {
  if time.parse_duration(word) is some(span) and span >= 0s { return span }
  fail Invalid { message: "{word} isn't a time such as 90s or 15m" }
}

fn parse_size(word: Str) -> Megabytes {
  megabytes_in(word) else fail Invalid { message: "{word} isn't a size such as 512M or 4G" }
}

fn megabytes_in(word: Str) -> Megabytes? {
  (unit, scale) = if word.ends_with("G") { ("G", 1024) } else { ("M", 1) }
  count = try (try word.strip_suffix(unit)).to_int()
  Megabytes.of(try count.checked_mul(scale))
}

fn parse_limit(word: Str) -> TransferLimit {
  if word.to_int() is some(count) and count >= 1 { return count }
  fail Invalid { message: "{word} isn't a count of 1 or more" }
}
