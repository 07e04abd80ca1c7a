// The command line and README.md's example. The tests in command/ have the report, by topic.
import server/scenarios { CommandResult }
import ./command/runner { at_100_km, catalog_with, run, run_line }

test "a file that can't be used stops the check" with scenarios {
  files = [("speeds", at_100_km), ("aliases", "alias,collector\nA.O.,Ada Orr\n")]
  expect run_line("nowhere --speeds speeds", files)
    == CommandResult { exit_code: 2, stderr: "labelcheck: nowhere: no such file or folder\n" }
  expect run_line("aliases --speeds aliases", files) == CommandResult {
    exit_code: 2,
    stderr: "labelcheck: aliases: line 1: no column is named from\n",
  }

  expect run_line("catalog", files).exit_code == 2
}

test "so do eras that overlap" with scenarios {
  typed = catalog_with(["E1,Marlow,1893-05-01,-3,-60,1"])
  expect run(typed, "from,to,km_per_day\n,1900,600\n1900,,900\n") == CommandResult {
    exit_code: 2,
    stderr: "labelcheck: speeds: line 3: these years overlap another row's\n",
  }
}

const sample_catalog: [u8] = embed "../examples/catalog.csv"
const sample_speeds: [u8] = embed "../examples/speeds.csv"
const sample_aliases: [u8] = embed "../examples/aliases.csv"
const readme: [u8] = embed "../README.md"

test "the sample's report begins as README.md says" with scenarios {
  result = run(sample_catalog.utf8_lossy(), sample_speeds.utf8_lossy(), sample_aliases.utf8_lossy())
  lines = result.stdout.lines().map(line => Text(line))
  expect readme.contains(lines[2..11].map(line => "    {line}\n").join(""))
  expect lines.has(
    "13 records by 2 collectors: 2 probably wrong, 2 in doubt, 1 with unusable cells."
  )
}
