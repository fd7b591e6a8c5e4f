// The command's arguments, input and output. What it makes of a tally is in the report, summary,
// mistakes, lists and spellings tests.
import tasks
import server/scenarios { CommandResult, run_command, start_command }
import ./tool { expect_refusal, expect_report, expect_result, heath, with_tool }

const heath_report = """
  Transect North ridge: 5 points surveyed (including 1 empty), 1 skipped
  Layer   Species           Hits   Cover
  ground  Festuca ovina        4   80.0%
  ground  Thymus praecox       2   40.0%
  ground  Calluna vulgaris     1   20.0%
  ground  (total)              7  140.0%
  shrub   Calluna vulgaris     2   40.0%
  shrub   (total)              2   40.0%
  canopy  (total)              0    0.0%

  """

test "the example is read from a file or from standard input" with scenarios {
  expect_report("", heath_report, "heath")
  for arguments in ["", "-"] { expect_report(heath, heath_report, arguments) }
}

test "a tally saved on Windows reads the same" with scenarios {
  input = "\u{feff}" + heath.trim().replace("\n", "\r\n")
  expect_report(input, heath_report)
}

test "no input is refused" with scenarios { expect_refusal("", "the input has no transects") }

test "a missing file is named, with or without --site" with scenarios {
  (arguments, file) = each(("x", "x"), ("--site missing.tally", "missing.tally"))
  stderr = "tally: \"{file}\": no such file or folder\n"
  expect_result(arguments, "", CommandResult { exit_code: 2, stderr })
}

test "the help shows a transect, codes and --site" with scenarios {
  with_tool(() => {
    help = run_command("--help").stdout
    expect help.contains("transect North ridge: 3 points")
    expect help.contains("species CAVU, ling: Calluna vulgaris")
    expect help.contains("--site")
  })
}

test "a second file is refused, and not ignored" with scenarios {
  with_tool(() => {
    outcome = run_command("heath heath")
    expect outcome.exit_code == 2 and outcome.stdout == ""
    expect outcome.stderr.starts_with("tally: too many arguments")
  })
}

// Changes one byte of the example, or truncates it there.
test "damaged input doesn't hang or crash the program" (position: u16, new_byte: u8?) {
  var input = copy heath.bytes
  index = Int(position) % input.size
  if new_byte is some(byte) { input[index] = byte } else { input.truncate(index) }
  _ = tasks.isolated(limits: tasks.Limits { cpu: :total(1s), memory: 1 << 28 }, () => {
    var reader = Reader.new()
    for line in input.split('\n') { reader.add_line(line) }
    accepted = reader.finish() catch _ { return 0 }
    report.render(accepted).size + summary.render(accepted).size
  })
}

test "a reader that goes away ends the tool with 141" with scenarios {
  with_tool(() => {
    process = start_command("heath")
    process.close_output()
    expect process.wait_for_exit(1m) == 141
  })
}
