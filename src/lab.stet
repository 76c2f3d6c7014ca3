// What the technician supplies: the hosts, the machines, where they are and where they should go.

// A position in Lab.hosts.
pub type HostId = Size

// A position in Lab.machines.
pub type MachineId = Size

pub type Megabytes = Int where 1 <= it <= u32.max_value()
pub type TransferLimit = Int where it >= 1

pub data Machine { id: MachineId, size: Megabytes }

pub data HostEntry {
  name: Text,
  memory: Megabytes,
  transfers: TransferLimit,  // How many moves may enter or leave it at once.
}

pub data MachineEntry {
  name: Text,
  machine: Machine,
  current: HostId,
  desired: HostId,
  starts_in_use: Bool = false,  // Others may come into use later, by a login.
  is_spare: Bool = false,       // This class can do without it.
}

pub fn MachineEntry.should_stay(self) -> Bool { @current == @desired }

pub fn MachineEntry.is_needed_stayer(self) -> Bool { @should_stay() and not @is_spare }

// Machines that are of no use until all of them are placed.
pub data Team { name: Text, members: List<MachineId> }

pub data Lab {
  hosts: List<HostEntry>,
  machines: List<MachineEntry>,
  teams: List<Team> = [],  // The most important comes first.
  class_in: Duration,
  speed: Megabytes,           // How much each move copies in a second.
  transfers: TransferLimit?,  // How many moves may run at once in the whole lab.
}

// Whether some machines matter more than others.
pub fn Lab.has_priorities(self) -> Bool {
  not @teams.is_empty() or @machines.any(entry => entry.is_spare)
}

// The same lab, with all its machines as one team, and none of them spare.
pub fn Lab.as_one_team(self) -> Lab {
  machines = @machines.map(entry => MachineEntry { ..entry, is_spare: false })
  team = Team { name: "all", members: machines.map(entry => entry.machine.id) }
  Lab { ..self, machines, teams: [team] }
}

pub fn copy_time(machine: Machine, speed: Megabytes) -> Duration {
  Duration.from_seconds(machine.size.ceil_div(speed))
}

pub fn size_text(megabytes: Int) -> Text {
  if megabytes > 0 and megabytes % 1024 == 0 { "{megabytes / 1024}G" } else { "{megabytes}M" }
}

expect copy_time(Machine { id: 0, size: 101 }, 100) == 2s
expect size_text(2048) == "2G" and size_text(1536) == "1536M"
