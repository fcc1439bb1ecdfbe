// Opens a sample, or one of the tester's own files.
import ./files/probe_log { read_log }
import ./rules/recording { Recording }
import ./samples/sample { Sample }
import ./selection
import ./session
import ./viewport

const largest_megabytes = 100

// Why the last file was refused. The recording before it stays open.
pub var refusal: Text? = none

pub fn dismiss() { @refusal = none }

pub fn open_sample(choice: Sample) {
  open_file.stop()
  begin(choice.full_title(), choice.record())
}

pub fn open_files(files: [File]) {
  match files {
    [] => {}
    [file] => open_file(file)
    else => @refusal = "Open one recording at a time."
  }
}

action open_file(file: File) {
  restart if running

  name = Files.name(file)
  if Files.size(file) > largest_megabytes * 1_000_000 {
    return refuse(name, "It's over {largest_megabytes} MB.")
  }

  text = (await Files.read_text(file)) else return refuse(name, "It isn't UTF-8 text.")
  begin(name, read_log(text) catch problem { return refuse(name, problem.reason) })
}

fn refuse(name: Str, reason: Str) { @refusal = "{name} wasn't opened. {reason}" }

fn begin(title: Str, take opened: Recording) {
  @refusal = none
  viewport.reset()
  selection.clear()
  session.replace_with(title, opened)
}
