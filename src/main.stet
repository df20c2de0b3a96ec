// Runs the command that was typed, and holds the claims about every command's use of files.
import cli
import file_details
import io
import ./command_line { Command, help_text }
import ./commands/apply_command { run_apply }
import ./commands/blame { is_input_at_fault }
import ./commands/convert_command { run_convert }
import ./commands/fit_command { run_fit }
import ./failure { Failure, report_failure }
import ./files/input
import ./files/output { print, write }

// No run overwrites an input. Each file that it has read was found not to be the output, and it
// reads no more once it has begun to write. These cover any command that's added later, too.
claim before io.save_or_print(out, _) {
  if out is some(output) {
    every io.read(input, _) returned _ { io.is_same_file(input, output) returned false }
  }
}

claim before io.read(_, _) { io.save_or_print never called }

// The only way to write is the one that replaces a file all at once.
claim never uses files except [
  io.read,
  io.stat,
  io.stat_no_follow,
  io.is_same_file,
  io.is_within,
  file_details.link_target,
  io.save_or_print,
]

claim never uses io.save_or_print except [write]

// A link may be followed anywhere, but only a file that the command line names is ever read.
claim never uses io.read except [input.read_file]

fn run(command: Command) {
  // Each command gets its own files, in the order that they were given.
  claim before run_fit(first, second, given) { command == :fit(first, second, given) }
  claim before run_apply(first, second, given) { command == :apply(first, second, given) }
  claim before run_convert(first, given) { command == :convert(first, given) }
  claim if succeeds {
    run_fit returned _ or run_apply returned _ or run_convert returned _
  }

  claim (fails Failure.bad_input(_)) == is_input_at_fault()
  claim never uses write except [run_fit, run_apply, run_convert]

  match command {
    :fit(source_file, target_file, options) => run_fit(source_file, target_file, options)
    :apply(parameters_file, stations_file, options) =>
      run_apply(parameters_file, stations_file, options)
    :convert(file, options) => run_convert(file, options)
  }
}

fn main() -> u8 {
  claim before run(given) { cli.read<Command> returned given }
  claim if run failed _ { result != 0 }
  claim if run failed :refused(_) { result == 1 }
  claim if run failed :bad_input(_) { result == 2 }
  claim if run failed :write_failed(_) { result == 3 }
  claim run called or cli.read<Command> failed _

  command = cli.read<Command>("datumfit", reject_repeats: true, prints_help: false) catch e {
    if e.reason is not :help { return cli.report(e) }

    // `cli` could print the help, but wouldn't exit with 3 if it was lost.
    print(help_text(e)) catch cause { return report_failure(cause) }
    return 0
  }

  run(command) catch cause { return report_failure(cause) }
  0
}
