// reshuffle FILE [OPTIONS]
//
// Reads a lab, simulates its reshuffle under the faults that the options ask for, and prints the
// report.
import cli
import io
import system
import time
import ./lab { Lab }
import ./lab_file { Invalid }
import ./network { Conditions, Percent }
import ./report
import ./simulation { Login, Outage, Scenario }

// Rearranges a lab's virtual machines on simulated hosts, and prints the waves of moves.
data Options {
  file: cli.FileOrDash,  // the lab's hosts and machines, or - for standard input
  crash: List<Text>,  // crash a host for good, as in a@30s, or for a while, as in a@30s+2m
  login: List<Text>,  // have a student try to log in to a machine, as in x@30s
  stop_at: Elapsed?,  // stop the plan at this time
  lose: Percent = 0,  // lose this share of all messages
  lose_confirmations: Percent = 0,  // lose this share of the confirmations
  duplicate: Percent = 0,  // deliver this share of the messages twice
  max_delay: Delay = 20ms,  // delay each message by up to this long
  seed: Int = 1,  // choose which messages are affected
}

Options is cli.Cli {
  file as "FILE",
  crash as "--crash HOST@TIME",
  login as "--login MACHINE@TIME",
  stop_at as "--stop-at TIME",
  lose as "--lose PERCENT",
  lose_confirmations as "--lose-confirmations PERCENT",
  duplicate as "--duplicate PERCENT",
  max_delay as "--max-delay TIME"
}

type Elapsed = Duration where it >= 0s, "can't be negative"
type Delay = Duration where it >= 1ms, "must be at least 1ms"

fn read_scenario(options: Options, lab: Lab) -> Scenario {
  conditions = Conditions {
    loss: options.lose,
    confirmation_loss: options.lose_confirmations,
    duplicates: options.duplicate,
    max_delay: options.max_delay,
  }

  outages = options.crash.map(text => read_outage(text, lab))
  logins = options.login.map(text => read_login(text, lab))
  Scenario { seed: options.seed, conditions, outages, stop_at: options.stop_at, logins }
}

fn read_outage(text: Str, lab: Lab) -> Outage {
  malformed = Invalid { message: "--crash {text}: expected HOST@TIME or HOST@TIME+LENGTH" }
  (name, some(times)) = text.cut_last('@') else fail malformed
  host = lab.hosts.find_where(entry => entry.name == name)
    else fail Invalid { message: "--crash {text}: no host is called {name}" }
  match times.split('+').map(word => parse_elapsed(word)) {
    [some(at)] => Outage { host, at }
    [some(at), some(length)] => Outage { host, at, length }
    else => fail malformed
  }
}

fn read_login(text: Str, lab: Lab) -> Login {
  malformed = Invalid {
    message: "--login {text}: expected MACHINE@TIME, with a time of 0s or more",
  }

  (name, some(word)) = text.cut_last('@') else fail malformed
  if name.is_empty() { fail malformed }
  at = parse_elapsed(word) else fail malformed
  machine = lab.machines.find_where(entry => entry.name == name)
    else fail Invalid { message: "--login {text}: no machine is called {name}" }
  if lab.machines[machine].is_spare {
    fail Invalid { message: "--login {text}: {name} is spare, so can't be in use" }
  }

  Login { machine, at }
}

fn parse_elapsed(word: Str) -> Elapsed? { Elapsed.of(try time.parse_duration(word)) }

fn simulate_lab(options: Options) -> report.Report {
  contents = io.reader_or_stdin(options.file.path()).read_all()
  text = contents.utf8() else fail Invalid { message: "the file isn't UTF-8 text" }
  parsed = lab_file.parse(text)
  report.of(simulation.run(parsed, read_scenario(options, parsed)))
}

fn main() -> u8 {
  // An exit code of 0 or 1 is the verdict of a report that was printed in full.
  claim if result <= 1 {
    any report.of returned outcome {
      io.printed() == outcome.text().bytes and (result == 0) == outcome.is_success
    }
  }

  options = cli.read<Options>("reshuffle") catch e { return cli.report(e) }
  outcome = simulate_lab(options) catch e {
    return match e {
      Invalid(invalid) => io.report(2, "reshuffle: {system.unquoted_line(invalid.message)}")
      io.Error(reason) => io.report(2, "reshuffle: {reason}")
    }
  }

  io.write_stdout(outcome.text()) catch e { return io.report(3, "reshuffle: output was lost: {e}") }
  if outcome.is_success { 0 } else { 1 }
}
