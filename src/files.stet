// All that the program reads and writes, and the checks that keep the user's files safe. The claims
// that nothing gets around those checks are at the end of main.stet.
part of main

table Stream | path: Path    | other_name: Str {
  output     | "/dev/stdout" | "/dev/fd/1"
  errors     | "/dev/stderr" | "/dev/fd/2"
}

// Reads a file and passes it to `use`, whose mistakes are reported as being in that file.
fn load<T: Owned>(file: cli.File, use: fn(Str) -> T fails source.Mistake) -> T {
  text = read_text(file)
  use(text) catch mistake { fail mistake_in(file, mistake) }
}

fn mistake_in(file: cli.File, mistake: source.Mistake) -> Stop {
  place = if mistake.line is some(line) { "{file.text()}:{line}" } else { "{file.text()}" }
  Stop { exit_code: bad_input, message: "{place}: {mistake.message}" }
}

// Refuses a file that the shell has redirected the output to, since printing would damage it.
fn read_text(file: cli.File) -> Text {
  path = file.path()
  {
    if is_redirected_to(:output, path) {
      fail Stop { exit_code: bad_input, message: "{file.text()} is both an input and the output" }
    }

    io.read_text(path)
  } catch io.Error(e) {
    fail Stop { exit_code: bad_input, message: e.unquoted() }
  }
}

fn print(text: Str) {
  io.with_stdout(add => add(text)) catch e {
    fail Stop { exit_code: output_lost, message: "the output is incomplete: {e}" }
  }
}

// Saves a show at `out`, or else prints it. Its text is only made once the checks have passed.
fn write_show(out: cli.File?, inputs: [cli.File], make_text: fn() -> Text) {
  {
    if out is some(target) { check_target(target, inputs) }
    io.save_or_print(out?.path(), add => add(make_text()))
  } catch io.Error(e) {
    fail Stop { exit_code: output_lost, message: "couldn't write the messages: {e.unquoted()}" }
  }
}

// Refuses to save over an input, or over any other file that isn't a show.
fn check_target(target: cli.File, inputs: [cli.File]) {
  claim if succeeds {
    every input in inputs { io.is_same_file(input.path(), target.path()) returned false }
  }

  for input in inputs {
    if io.is_same_file(input.path(), target.path()) {
      fail Stop { exit_code: bad_input, message: "{target.text()} is one of the inputs" }
    }
  }

  if not may_write(target.path()) {
    fail Stop {
      exit_code: bad_input,
      message: "{target.text()} isn't a show, so it wasn't replaced",
    }
  }
}

// Whether a show can go here without replacing anything but another show.
fn may_write(target: Path) -> Bool {
  if is_standard_stream(target) { return true }
  found = io.stat(target) else return true
  found.kind != :file or found.size == 0 or (begins_as_show(target) catch _ { false })
}

// These are printed to and never replaced, even if the shell has redirected them to a file.
fn is_standard_stream(path: Path) -> Bool {
  name = path.display()
  Stream.all.any(stream => name == stream.path.display() or name == stream.other_name)
}

fn begins_as_show(path: Path) -> Bool {
  var reader = io.reader(path)

  // Its start is looked at first, since a file such as a disk image may be one enormous line.
  _ = reader.fill(1)
  source.may_begin_with_comment(reader.buffered())
    and reader.read_line() is some(line)
    and records.is_made_for(line)
}

// Prints an error or a warning, unless the shell has redirected those to one of the inputs.
fn report(inputs: [cli.File], message: Str) {
  // The system has said of each that it's not a regular file that errors go to, or couldn't say.
  claim before io.print_error(_) {
    every input in inputs {
      is_redirected_to(:errors, input.path()) returned false
        or is_redirected_to(:errors, input.path()) failed _
    }
  }

  for input in inputs {
    // A name that can't be looked up may be just what there is to report.
    if (is_redirected_to(:errors, input.path()) catch _ { false }) { return }
  }

  io.print_error("partylights: {message}")
}

// Only a regular file counts, since something like a terminal can be both read and printed to.
fn is_redirected_to(stream: Stream, file: Path) -> Bool {
  claim if succeeds and not result {
    io.is_same_file(file, stream.path) returned false
      or any io.stat(asked) returned found { asked == file and found?.kind != :file }
  }

  io.stat(file)?.kind == :file and io.is_same_file(file, stream.path)
}
