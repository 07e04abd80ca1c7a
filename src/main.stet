// labelcheck CATALOG --speeds FILE [--aliases FILE] [--periods FILE]
import cli
import io
import system
import ./aliases { Aliases }
import ./catalog
import ./periods { Periods }
import ./report { Report }
import ./sheet { Mistake }
import ./speeds

// Finds specimen records that were probably copied wrongly from their labels. All of the files are
// CSV. The catalog's columns are id, collector, date, latitude, longitude and field_number.
data Options {
  catalog: cli.File,
  speeds: cli.File,    // travel speeds by era, in the columns from, to and km_per_day
  aliases: cli.File?,  // collectors' other names, in the columns alias and collector
  periods: cli.File?,  // when collectors worked, in the columns collector, from and to
}

Options is cli.Cli { catalog as "CATALOG" }

type BadInput { message: Text }

fn load<T: Owned>(file: cli.File, parse: fn(Str) -> T fails Mistake) -> T {
  text = io.read_text(file.path()) catch e { fail BadInput { message: "{e.unquoted()}" } }
  parse(text) catch e {
    fail BadInput { message: "{file.text()}: line {e.line}: {e.message}" }
  }
}

fn check(options: Options) -> Report {
  eras = load(options.speeds, text => speeds.read(text))
  known = if options.aliases is some(file) {
    load(file, text => aliases.read(text))
  } else {
    Aliases.empty()
  }

  worked: Periods? = if options.periods is some(file) {
    load(file, text => periods.read(text, known))
  } else {
    none
  }

  report.check(eras, load(options.catalog, text => catalog.read(text, known)), worked)
}

fn main() -> u8 {
  options = cli.read<Options>("labelcheck") catch e { return cli.report(e) }
  checked = check(options) catch e {
    return io.report(2, "labelcheck: {system.unquoted_line(e.message)}")
  }

  io.write_stdout(checked.text) catch e {
    return io.report(3, "labelcheck: the report is incomplete: {e}")
  }

  if checked.is_clean { 0 } else { 1 }
}
