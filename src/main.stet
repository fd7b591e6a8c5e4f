// tally [--site] [FILE]
//
// Reads a plant survey's tally, and prints the cover in each layer of each transect or of the site.
import cli
import io
import ./report
import ./summary
import ./survey { Reader, Rejected, Survey }

// Prints each species' cover, by transect and layer, from a tally such as this:
//
//     layers: ground, shrub, canopy
//     species: Festuca ovina, Thymus praecox
//     species CAVU, ling: Calluna vulgaris
//     transect North ridge: 3 points
//     1 ground: Festuca ovina, Calluna vulgaris
//     1 shrub: CAVU
//     2 empty
//     3 skipped
//
// Empty points count as surveyed, and skipped points don't.
// The list of species is optional, but without it a typo counts as another species.
// A species may have codes, such as CAVU and ling, to type in place of its name.
data Options {
  file: cli.FileOrDash?,  // the tally, or standard input if it's - or left out
  site: Bool,             // print one summary of the whole site, in place of the transects' reports
}

Options is cli.Cli { file as "FILE" }

fn read_survey(file: cli.FileOrDash?) -> Survey {
  claim if succeeds {
    last Reader.finish returned accepted and identical(result, accepted)
  }

  claim after Reader.finish(_) failed rejected {
    fails Rejected(passed_on) and passed_on == rejected
  }

  // Input that breaks off isn't taken for a whole tally.
  claim before Reader.finish(_) { io.Reader.each_line returned _ }

  // Input that was read to its end gets the reader's verdict, and no other.
  claim after io.Reader.each_line(_) returned _ { Reader.finish called }
  claim after Reader.finish(_) returned _ { succeeds }
  claim if fails Rejected(_) { Reader.finish failed _ }

  var reader = Reader.new()
  io.reader_or_stdin(file?.path()).each_line(line => reader.add_line(line))
  reader.finish()
}

fn explain(rejected: Rejected) {
  claim if rejected is :mistakes(mistakes) {
    every mistake in mistakes { io.print_error("tally: {mistake.message()}") called }
  }

  claim if rejected is :no_transects { io.print_error("tally: the input has no transects") called }

  match rejected {
    :mistakes(mistakes) => for mistake in mistakes { io.print_error("tally: {mistake.message()}") }
    :no_transects => io.print_error("tally: the input has no transects")
  }
}

fn print_report(accepted: Survey, for_site: Bool) {
  claim if succeeds and for_site { io.printed() == summary.render(accepted).bytes }
  claim if succeeds and not for_site { io.printed() == report.render(accepted).bytes }

  text = if for_site { summary.render(accepted) } else { report.render(accepted) }
  io.with_stdout(add => add(text))
}

fn main() -> u8 {
  // No figures are printed unless the whole tally was read and accepted.
  claim before io.with_stdout(_) { read_survey returned _ }
  claim never uses Stdout except [io.with_stdout, cli.read, cli.report]  // cli prints the help.

  // The tally is read unless the arguments are wrong or ask for help.
  claim cli.read failed _ or read_survey called
  claim after read_survey(_) failed io.Error(_) { result == 2 }

  // A tally that's refused is explained, and the exit code says so.
  claim after read_survey(_) failed Rejected(rejected) { explain(rejected) called and result == 1 }

  // An accepted tally's report is printed once, and the exit code is 0 only if all of it was.
  claim before print_report(shown, _) {
    last read_survey returned accepted and identical(shown, accepted)
  }

  claim before print_report(_, for_site) {
    last cli.read<Options> returned asked and for_site == asked.site
  }

  claim after read_survey(_) returned _ {
    result == if print_report returned _ { 0 } else { 3 }
  }

  claim after read_survey(_) returned _ { print_report.calls.size == 1 }
  claim never uses io.with_stdout except [print_report]

  options = cli.read<Options>("tally") catch e { return cli.report(e) }
  accepted = read_survey(options.file) catch e {
    return match e {
      Rejected(rejected) => {
        explain(rejected)
        1
      }
      io.Error(reason) => io.report(2, "tally: {reason}")
    }
  }

  print_report(accepted, options.site) catch e {
    return io.report(3, "tally: the report is incomplete: {e}")
  }

  0
}
