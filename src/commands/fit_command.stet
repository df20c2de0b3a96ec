// `datumfit fit`, which reads two coordinate files, and reports and writes their fit.
import cli
import ../command_line { FitOptions }
import ../datum/stations { Stations }
import ../failure { Failure }
import ../files/input { read_stations, refuse_to_overwrite }
import ../files/output { print, write }
import ../fitting/leave_out { Plan }
import ../fitting/matching { Pair, match_by_id }
import ../formats/report
import ./blame { is_input_at_fault }
import ./fit_outputs { refuse_clashes, spares_report, write_outputs }
import ./warning { warning_about }

pub fn run_fit(source_file: cli.File, target_file: cli.File, options: FitOptions) {
  // The first file is the source, and the second is the target.
  claim before match_by_id(source, target) {
    was_read(source_file, source) and was_read(target_file, target)
  }

  // The fit gets just the matched stations, and the user's options. By then the unmatched ids have
  // been listed, so they are even if it's refused.
  claim before leave_out.fit_the_rest(pairs, plan, convention, threshold) {
    convention == options.convention
      and threshold == options.threshold
      and any read_plan(given, shared) returned wanted {
        given == options and identical(shared, pairs[..]) and identical(wanted, plan)
      }
      and any match_by_id(_, _) returned matching {
        identical(pairs, matching.pairs) and print(report.of_matching(matching)) returned _
      }
  }

  // Nothing is printed, and so nothing is saved, until both outputs are known to spare the report.
  claim before print(_) {
    spares_report(options.out) and spares_report(options.residuals)
  }

  // No file is written until that fit's report has been printed.
  claim before write_outputs(saved, given) {
    given == options and any leave_out.fit_the_rest(_, _) returned found {
      saved == found and print(report.of_outcome(found, options.threshold)) returned _
    }
  }

  // Apart from that, it writes nothing but the report and a warning, with --residuals or without.
  claim before print(text) {
    any match_by_id(_, _) returned matching { text == report.of_matching(matching) }
      or any leave_out.fit_the_rest(_, _) returned found {
        text == report.of_outcome(found, options.threshold)
          or (warning_about(found.fitted.record) is some(warning) and text == "{warning}\n")
      }
  }

  claim if succeeds { write_outputs returned _ }
  claim (fails Failure.bad_input(_)) == is_input_at_fault()
  claim leave_out.fit_the_rest.calls.size <= 1
  claim never uses files except [files.read, write]
  claim never uses write except [print, write_outputs]

  matched = match_by_id(read_stations(source_file), read_stations(target_file))
  plan = read_plan(options, matched.pairs)
  refuse_to_overwrite(source_file, options.out)
  refuse_to_overwrite(target_file, options.out)
  refuse_to_overwrite(source_file, options.residuals, "--residuals")
  refuse_to_overwrite(target_file, options.residuals, "--residuals")
  refuse_clashes(options)

  // This comes before the fit, since mistyped ids are the likeliest reason for too few stations.
  print(report.of_matching(matched))
  outcome = leave_out.fit_the_rest(
    matched.pairs, plan, options.convention, options.threshold,
  ) catch refusal {
    fail Failure.refused(report.of_refusal(refusal, has_checks: not plan.checked.is_empty()))
  }

  print(report.of_outcome(outcome, options.threshold))
  write_outputs(outcome, options)
}

spec fn was_read(file: cli.File, positions: Stations) -> Bool {
  any read_stations(from) returned found { from == file and identical(found, positions) }
}

fn read_plan(options: FitOptions, pairs: [Pair]) -> Plan {
  claim if succeeds {
    result.rejects == options.rejects()
      and identical(result.checked, leave_out.check_ids(options.check.map(id => id.text()), pairs))
  }

  rejects = options.rejects()
  checked = leave_out.check_ids(options.check.map(id => id.text()), pairs) catch e {
    match e {
      :unmatched(id) => fail Failure.bad_input("--check {id}: that id isn't in both files")
      :repeated(id) => fail Failure.bad_input("--check {id} was given twice (see --help)")
    }
  }

  Plan { checked, rejects }
}
