// carry OFFICE_FILE
import cli
import io
import settings
import system
import terminal
import ./office { Office }
import ./session

// Runs two programs in one window, and copies a record from one's screen into the other's form.
data Options {
  office_file: cli.File,  // the JSON file that describes the programs and the office's rules
}

Options is cli.Cli { office_file as "OFFICE_FILE" }

fn read_office(file: Path) -> Office {
  office = settings.json_file<Office>(file)
  office.check_names()
  office.check_editable_fields()
  session.check_programs(office)
  office
}

fn main() -> u8 {
  options = cli.read<Options>("carry") catch e { return cli.report(e) }
  office = read_office(options.office_file.path()) catch e { return io.report(2, "carry: {e}") }
  var start_failure: Text? = none
  (_, received) = terminal.full_screen(5s, window => {
    start_failure = session.run(office, window)
  }) catch e {
    return io.report(2, "carry: {e}")
  }

  if received is some(signal) { Signals.exit_with_signal(signal) }
  if start_failure is some(report) {
    io.print_error(report)
    return 2
  }

  0
}
