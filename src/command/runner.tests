// The tests in this folder run the real main on a simulated machine. Each names all of its files.
import server/scenarios { CommandResult, run_command, write_file }
import ../main

pub const at_100_km = "from,to,km_per_day\n1800,1999,100\n"
pub const at_600_then_900_km = "from,to,km_per_day\n,1899,600\n1900,,900\n"
pub const from_1850_to_1929 = "from,to,km_per_day\n1850,1899,600\n1900,1929,900\n"

pub const headings = "id,collector,date,latitude,longitude,field_number"

// A catalog with these rows. `more` is any headings after the usual ones.
pub fn catalog_with(rows: [Str], more: Str? = none) -> Text {
  header: Text = if more is some(extra) { "{headings},{extra}" } else { headings }
  "{header}\n{rows.join("\n")}"
}

// Checks a catalog. Each argument is the whole text of a file.
pub fn run(catalog: Str, speeds: Str, aliases: Str? = none, periods: Str? = none) -> CommandResult {
  var arguments = "catalog", files: List<(Str, Str)> = [("catalog", catalog)]
  for (option, given) in [("speeds", some(speeds)), ("aliases", aliases), ("periods", periods)] {
    text = given else continue
    arguments.add(" --{option} {option}")
    files.push((option, text))
  }

  run_line(arguments, files)
}

// Runs any command line, on a machine that has these files by name.
pub fn run_line(arguments: Str, files: [(Str, Str)]) -> CommandResult {
  var result = CommandResult {}
  scenarios.run(main.main, autostart: false, () => {
    for (name, text) in files { write_file(name, text) }
    result = run_command(arguments)
  })

  result
}
