// Tells where an output goes, and whether another goes there too. It looks at names and links, and
// never at what a file holds.
import cli
import file_details
import io
import system
import ../failure { Failure, write_failure }

// A named destination may be a file, a pipe, a device or another stream.
pub type Destination = standard_output | named(cli.File)

// Goes by the name alone. An output that isn't named is printed.
pub fn Destination.of(out: cli.File?) -> Destination {
  claim match result {
    :standard_output => out is not some(file) or is_spelled_as_standard_output(file)
    :named(file) => out == file
  }

  file = out else return :standard_output
  if is_spelled_as_standard_output(file) { :standard_output } else { :named(file) }
}

// These are the names for which `io.save_or_print` would print.
fn is_spelled_as_standard_output(file: cli.File) -> Bool {
  var name = Text(file.text())
  while name.contains("/./") { name = name.replace("/./", "/") }
  name == "/dev/stdout" or name == "/dev/fd/1"
}

fn Destination.path(self) -> Path {
  if self is :named(file) { file.path() } else { "/dev/stdout" }
}

// What two destinations have in common.
pub type Overlap =
  | apart
  | one_stream  // each write comes after the last
  | one_file    // a save replaces what's there

pub fn overlap(first: Destination, second: Destination) -> Overlap {
  claim if fails { fails Failure.write_failed(_) }

  if first is :standard_output and second is :standard_output { return :one_stream }
  overlap_of_paths(first.path(), second.path()) catch e { fail write_failure(e) }
}

// Whether both streams go to one file, and not just to one terminal or pipe.
pub fn is_standard_error_in_output_file() -> Bool {
  claim if fails { fails Failure.write_failed(_) }

  {
    io.stat("/dev/stdout")?.kind is :file
      and overlap_of_paths("/dev/stderr", "/dev/stdout") is not :apart
  } catch e {
    fail write_failure(e)
  }
}

// Unlike `io.is_same_file`, this also knows a file that's yet to be made.
fn overlap_of_paths(first: Path, second: Path) -> Overlap {
  {
    match (io.stat(first), io.stat(second)) {
      (some(found), some(other)) if found.is_same_file(other) => {
        is_stream = found.kind is not :file or (is_descriptor(first) and is_descriptor(second))
        if is_stream { :one_stream } else { :one_file }
      }
      (none, none) if io.is_within(first, second) and io.is_within(second, first) => :one_file
      else => :apart
    }
  } catch io.Error { reason: :not_folder, .. } {
    :apart  // No file can be at such a path, which its own write will report.
  }
}

// Linux follows no more links than this in one path.
const max_links = 40

// Whether the path stands for a stream that's already open, as /dev/stderr does. Such a path leads
// through a link in /proc, which is all that tells it from a name for the file behind the stream.
fn is_descriptor(start: Path) -> Bool {
  descriptors = io.stat("/proc/self/fd") else return false
  var path = start
  for _ in 0..max_links {
    link = io.stat_no_follow(path) else return false
    if link.kind is not :link { return false }
    if link.device == descriptors.device { return true }
    path = follow_link(path)
  }

  false
}

// Goes just one step, even if that's to another link. The link chooses the path, so this needs the
// opt-out. Never open the result.
fn follow_link(link: Path) -> Path {
  var target = system.decode_file_name(file_details.link_target(link))
  if not target.starts_with("/") and link.display().cut_last('/') is (folder, some(_)) {
    target = "{folder}/{target}"
  }

  system.any_path(target)
}
