// The issue-sync command, which runs a simulation and prints its report.
import cli
import io
import system
import ./bloom { BitsPerEvent }
import ./laptop { Settings, Tries }
import ./outbox { BatchSize }
import ./report
import ./scenario
import ./simulation { Faults, Percent, Setup, Simulation }
import ./workload { Workload }

// Simulates maintainers who sync their issue histories over a faulty network.
data Options {
  seed: Int = 1,                   // the same seed gives the same run
  loss: Percent = 0,               // chance that a message is lost
  repeat: Percent = 0,             // chance that a message arrives twice
  filter_bits: BitsPerEvent = 10,  // filter bits for each event; with 0, everything matches
  tries: Tries = 20,               // times that a request is sent before its sync gives up
  batch: BatchSize?,               // the most events that a message carries
  brief: Bool,                     // count the issues and syncs without listing them
  trace: Bool,                     // print each message as it arrives (->) or is lost (-x)
  command: Command,
}

type Command =
  | play(file: cli.FileOrDash)  // play a scenario, from standard input if FILE is -
  | random(Workload)            // make up events and syncs, and then sync everyone

Options is cli.Cli {
  loss as "--loss PERCENT"
  repeat as "--repeat PERCENT"
  batch as "--batch N"
  command as "COMMAND"
}

fn Options.setup(self) -> Setup {
  Setup {
    seed: @seed,
    settings: Settings { filter_bits: @filter_bits, tries: @tries, batch: @batch },
    faults: Faults { loss: @loss, repeat: @repeat },
    is_traced: @trace,
  }
}

type Failure = mistake(Text) | unreadable(Text)

fn simulate_command(options: Options, edit output: Text) -> Simulation {
  match options.command {
    :random(chosen) => workload.run(chosen, options.setup())
    :play(file) => {
      contents = io.reader_or_stdin(file.path()).read_all() catch e {
        fail Failure.unreadable("{e}")
      }

      text = contents.utf8() else fail Failure.unreadable("the scenario isn't UTF-8")
      scenario.play(text, options.setup(), edit output) catch mistake {
        fail Failure.mistake("line {mistake.line_number}: {mistake.problem}")
      }
    }
  }
}

fn report_error(exit_code: u8, message: Str) -> u8 {
  io.report(exit_code, "issue-sync: {system.unquoted_line(message)}")
}

fn main() -> u8 {
  options = cli.read<Options>("issue-sync") catch e { return cli.report(e) }

  // What a scenario printed before its mistake is still shown, since it may explain the mistake.
  var output = "", failure: Failure? = none
  {
    var simulation = simulate_command(options, edit output)
    output.add(report.trace_section(edit simulation))
    output.add(report.final_report(simulation, if options.brief { :brief } else { :full }))
  } catch e {
    failure = e
  }

  io.with_stdout(add => add(output)) catch e { return report_error(3, "output was lost: {e}") }
  match failure {
    none => 0
    some(:mistake(message)) => report_error(1, message)
    some(:unreadable(message)) => report_error(2, message)
  }
}
