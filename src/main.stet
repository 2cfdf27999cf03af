// The command: reads a buoy's log, and prints its profiles as CSV. Only this module uses ports.
import cli
import io
import ./chain { Chain, SensorCount, Spacing }
import ./given { Sheet }
import ./records { Record }
import ./report
import ./screening { Repeats }
import ./survey

// Assembles an ice buoy's temperature profiles.
data Options {
  log: cli.FileOrDash?,  // the logger's file (standard input if there's none)
  sensors: SensorCount,  // how many thermometers the chain has
  per_line: SensorCount,  // how many temperatures the logger writes on a full line
  spacing: Spacing,  // the distance between thermometers, in meters
  stuck_after: Repeats = 6,  // how many equal readings in a row make a sensor suspect
  ice_top: List<Text>,  // the measured depth of the top of the ice, from that profile until a thaw
  keep_short: Bool,  // keep the whole values on a line that was cut short, and don't skip it
  temperatures: Bool,  // print every reading, in place of one row for each profile
}

Options is cli.Cli {
  log as "LOG", spacing as "--spacing METERS", ice_top as "--ice-top METERS[@PROFILE]"
}

data Input { log: List<Record>, has_damage: Bool }

// Reports each damaged line on standard error, and carries on.
fn read_input(file: cli.FileOrDash?, chain: Chain, keep_short: Bool) -> Input {
  var log = List<Record>(), has_damage = false, line_number = 0
  io.reader_or_stdin(file?.path()).each_line(line => {
    line_number += 1
    if records.add_line(edit log, chain, line, keep_short) is some(fault) {
      has_damage = true
      outcome = if fault.is_kept { "kept" } else { "skipped" }
      io.print_error("icebuoy: {outcome} line {line_number}: {fault.damage.message}")
    }
  })

  Input { log, has_damage }
}

fn print_results(log: [Record], chain: Chain, sheet: Sheet, options: Options) {
  rows = survey.survey(log, chain, options.stuck_after, sheet)
  io.with_stdout(add => {
    if options.temperatures {
      add(report.temperatures_header)
      for index, row in rows { add(report.temperature_lines(index + 1, row, chain)) }
    } else {
      for warning in report.warnings(rows) { io.print_error("icebuoy: {warning}") }
      add(report.summary_header)
      for index, row in rows { add(report.summary_line(index + 1, row)) }
    }
  })
}

fn main() -> u8 {
  options = cli.read<Options>("icebuoy") catch e { return cli.report(e) }
  chain = Chain { sensors: options.sensors, per_line: options.per_line, spacing: options.spacing }
  sheet = given.read_sheet(options.ice_top, chain) catch e {
    return cli.report(cli.invalid("icebuoy", e.message))
  }

  input = read_input(options.log, chain, options.keep_short) catch e {
    return io.report(2, "icebuoy: {e}")
  }

  print_results(input.log, chain, sheet, options) catch e {
    return io.report(3, "icebuoy: output was lost: {e}")
  }

  if input.has_damage { 1 } else { 0 }
}
