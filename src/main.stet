// The command: reads the bodies, chooses the sizes and prints the report.
must terminate

import cli
import io
import system
import ./chart { Chart }
import ./choice { Choice }
import ./fit { Customers }
import ./graded/choosing
import ./graded/locking
import ./graded/rules as graded_rules
import ./graded/runs { Run }
import ./graded/steps { Grade }
import ./options { Options }
import ./report
import ./survey { Survey }
import ./ungraded/rules as ungraded_rules
import ./ungraded/search
import ./units { Unit }

table Fault      | exit_code: u8 {
  invalid_bodies | 1
  invalid_locks  | 2
  unreadable     | 2
  lost_output    | 3
}

type Failure { fault: Fault, message: Text }

fn read_survey(file: cli.FileOrDash, unit: Unit) -> Survey {
  bytes = io.reader_or_stdin(file.path()).read_all() catch e {
    fail Failure { fault: :unreadable, message: "{e}" }
  }

  // Bytes that aren't UTF-8 are harmless in an ignored column, and are refused in a length.
  survey.parse(bytes.utf8_lossy(), unit) catch problem {
    fail Failure { fault: :invalid_bodies, message: "{file.text()}: {problem.message()}" }
  }
}

// What the locks allow. It's worked out first, so that they're refused before the file is read.
type Start = ungraded(Chart) | graded(Grade, List<Run>)

spec fn Start.is_for(self, given: Options) -> Bool {
  match self {
    :ungraded(locked) => given.grade is none
      and locked.entries.size <= given.sizes
      and locked.entries.all(entry => entry.is_locked)
      and every size in given.locks { locked.has_lock(size) }
    :graded(grade, through_locks) =>
      given.grade == grade and locking.are_starts(through_locks, given.terms(grade))
  }
}

fn start_from_locks(given: Options) -> Start {
  claim if succeeds { result.is_for(given) }

  if given.grade is some(grade) {
    through_locks = locking.runs_through_locks(given.terms(grade)) catch conflict {
      fail Failure { fault: :invalid_locks, message: conflict.message() }
    }

    return :graded(grade, through_locks)
  }

  locked = Chart.of_locks(given.locks) catch conflict {
    fail Failure { fault: :invalid_locks, message: conflict.message() }
  }

  :ungraded(locked)
}

// A graded chart comes with its steps.
fn choose(start: Start, given: Options, customers: Customers) -> (Choice, Grade?) {
  proved require start.is_for(given)
  spec shown = result.0.chart
  claim shown.entries.size <= given.sizes and every size in given.locks { shown.has_lock(size) }

  match start {
    :ungraded(locked) => (search.choose(locked, given.sizes, customers), none)
    :graded(grade, through_locks) => {
      graded = choosing.choose(through_locks, given.terms(grade), customers)
      (graded.choice, graded.grade)
    }
  }
}

fn run(given: Options) {
  // The people who are counted are the rows of the file that was read, in the unit that she chose,
  // and with her allowances.
  claim before report.of(_, _, _, counted) {
    unit: Unit = if given.is_in_centimeters { :centimeters } else { :millimeters }
    counted.allowances == given.allowances() and any io.Reader.read_all(_) returned bytes {
      survey.lists(bytes.utf8_lossy(), unit, counted.bodies)
    }
  }

  // The chart that's reported has each size that was locked, and keeps to the budget.
  claim before report.of(shown, _, _, _) {
    shown.entries.size <= given.sizes and every size in given.locks { shown.has_lock(size) }
  }

  // It's graded just if she asked for that, and it keeps every promise of its kind.
  claim before report.of(shown, printed, one_more, counted) {
    match (given.grade, printed) {
      (none, none) => ungraded_rules.are_kept(shown, one_more, given.sizes, counted)
      (some(asked), some(steps)) =>
        graded_rules.are_kept(shown, steps, one_more, given.terms(asked), counted)
      else => false
    }
  }

  // A run that succeeds has printed that report, and nothing else.
  claim if succeeds {
    any report.of(_, _, _, _) returned text { io.printed() == text.bytes }
  }

  // It has also given one warning if any body is tiny, one if any is huge, and one if any row spans
  // lines.
  claim if succeeds {
    any io.Reader.read_all(_) returned bytes {
      any report.of(_, _, _, counted) returned _ {
        io.print_error.calls.size
          == Int(survey.tiny_count(counted.bodies) > 0)
            + Int(survey.huge_count(counted.bodies) > 0)
            + Int(survey.long_row_count(bytes.utf8_lossy()) > 0)
      }
    }
  }

  claim if fails { io.print_error never called }

  start = start_from_locks(given)
  surveyed = read_survey(given.bodies, given.file_unit())
  customers = Customers { bodies: surveyed.bodies, allowances: given.allowances() }
  (chosen, grade) = choose(start, given, customers)
  io.write_stdout(report.of(chosen.chart, grade, chosen.one_more, customers)) catch e {
    fail Failure { fault: :lost_output, message: "the output is incomplete: {e}" }
  }

  // These come last, so that a run that fails gives only its error.
  for warning in surveyed.warnings() { io.print_error("sizes: warning: {warning}") }
}

fn main() -> u8 {
  given = cli.read<Options>("sizes") catch e { return cli.report(e) }
  run(given) catch failure {
    return io.report(failure.fault.exit_code, "sizes: {system.unquoted_line(failure.message)}")
  }

  0
}
