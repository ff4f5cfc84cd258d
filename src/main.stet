// The command line, and what each command does. All reading and writing is in the part files.stet.
part files

import cli
import io
import terminal
import ./chain
import ./cue_sheet
import ./discovery
import ./excerpt
import ./plan
import ./preview { Player }
import ./records
import ./rig { Rig }
import ./show
import ./source
import ./span

// Builds and previews the messages for a chain of party lights.
data Options { command: Command }

type Command =
  | list(reply: cli.File)  // list the fixtures in a discovery reply
  | check(plan: cli.File, reply: cli.File)  // compare the discovered chain with the plan
  | encode(plan: cli.File, reply: cli.File, cues: cli.File, Encode)  // turn cues into messages
  // decode messages, hop by hop
  | preview(plan: cli.File, reply: cli.File, show: cli.File, Preview)

data Encode {
  out: cli.File?,  // save the messages here, and don't print them
  from: Text?,     // start at this cue, given by its name or as @LINE
  to: Text?,       // end at this cue
  only: Text?,     // start and end at this cue
} where only is none or (from is none and to is none), "--only can't be given with --from or --to"

data Preview {
  hops: Bool,  // also show the bytes that each fixture takes and forwards
}

Options is cli.Cli { command as "COMMAND" }

Encode is cli.Cli {
  out as "-o --out", from as "--from CUE", to as "--to CUE", only as "--only CUE"
}

Preview is cli.Cli

fn Command.inputs(self) -> List<cli.File> {
  match self {
    :list(reply) => [reply]
    :check(plan_file, reply) => [plan_file, reply]
    :encode(plan_file, reply, sheet, _) => [plan_file, reply, sheet]
    :preview(plan_file, reply, show_file, _) => [plan_file, reply, show_file]
  }
}

// The reason that a run stops.
data Stop { exit_code: u8, message: Text }

const wrong_chain: u8 = 1
const bad_input: u8 = 2
const output_lost: u8 = 3

fn main() -> u8 {
  command = read_command() catch e { return cli.report(e) }
  run(command) catch stop {
    report(command.inputs(), stop.message)
    return stop.exit_code
  }

  0
}

fn read_command() -> Command {
  options = cli.read<Options>("partylights", reject_repeats: true)

  // That only rejects a repeat of an option that takes a value, so the one flag is counted here.
  words = Env.args()
  options_end = words.find_where(word => word == "--") else words.size
  if words[..options_end].count(word => word == "--hops") > 1 {
    fail cli.invalid("partylights", "--hops was given twice")
  }

  options.command
}

fn run(command: Command) {
  match command {
    :list(reply) => print(plan.draft(load(reply, discovery.parse)))
    :check(plan_file, reply) => {
      count = load_rig(plan_file, reply).fixtures.size
      print("The chain matches the plan: {count.with_noun("fixture", "fixtures")}.\n")
    }
    :encode(plan_file, reply, sheet, options) => {
      matched = load_rig(plan_file, reply)
      messages = encode(matched, sheet, options)
      write_show(options.out, command.inputs(), () => show.to_text(matched, messages))
    }
    :preview(plan_file, reply, show_file, options) => {
      matched = load_rig(plan_file, reply)
      text = read_text(show_file)
      saved = check_records(matched, show_file, text)
      if saved.made_for is none { report(command.inputs(), no_records_warning(show_file)) }
      play(matched, show_file, saved.messages, options)
    }
  }
}

fn load_rig(plan_file: cli.File, reply: cli.File) -> Rig {
  planned = load(plan_file, plan.parse)
  found = load(reply, discovery.parse)
  rig.verify(planned, found) catch mismatch {
    fail Stop { exit_code: wrong_chain, message: mismatch.message }
  }
}

fn encode(matched: Rig, sheet: cli.File, options: Encode) -> List<show.Message> {
  first = options.only else options.from
  last = options.only else options.to
  load(sheet, text => excerpt.encode(matched, cue_sheet.parse(text, matched.plan), first, last))
}

// Refuses a show that's damaged, or was made for another chain. `text` is what `file` holds.
fn check_records(matched: Rig, file: cli.File, text: Str) -> records.Show {
  from text

  saved = records.parse(text) catch mistake { fail mistake_in(file, mistake) }
  if saved.made_for is some(wiring) {
    matched.verify_show(wiring) catch mismatch {
      fail Stop { exit_code: wrong_chain, message: mismatch.message }
    }
  }

  saved
}

fn no_records_warning(file: cli.File) -> Text {
  "warning: {file.text()} has no records, so its chain and its length weren't checked"
}

// This prints as it goes, so the messages before a wrong one are shown.
fn play(matched: Rig, file: cli.File, messages: [source.Line], options: Preview) {
  view = preview.View { shows_hops: options.hops, palette: terminal.palette(:output) }
  var player = Player(matched, view)
  for index, line in messages {
    description = player.play(line) catch mistake { fail mistake_in(file, mistake) }
    print(if index == 0 { description } else { "\n{description}" })
  }
}

// The rest of this file has the claims about a whole run, which Stet only accepts beside main.
//
// Claims on the chain and the cues: what's checked before anything is encoded or previewed.

// No cue is encoded or saved unless the chain has been found to match the plan.
claim before show.encode(_, _) { rig.verify returned _ }
claim before io.save_or_print(_, _) { show.encode returned _ }

// It's the whole plan and the whole reply that are compared, and the whole sheet that's encoded.
claim before rig.verify(planned, found) {
  any plan.parse returned parsed { parsed.fixtures == planned.fixtures }
    and any discovery.parse returned parsed { parsed == found }
}

claim before show.encode(_, steps) {
  any cue_sheet.parse returned parsed { parsed == steps }
}

// A sheet with no cues is never encoded, so it can't replace a good show.
claim before show.encode(_, steps) { steps.any(step => step is :cue(_)) }

// Nothing is written unless the chosen cues were found, and in order.
claim before io.save_or_print(_, _) { span.choose returned _ }

// No show assumes anything about the lights that it starts with.
claim before show.encode(matched, _) { matched.fixtures.all(one => one.lights is none) }

// No message is previewed until its show's records have been checked, and any chain that they give
// has been found to be the discovered one. If they give none, that has been reported.
claim before preview.Player.play(_, _) {
  any records.parse returned saved {
    if saved.made_for is some(wiring) {
      any discovery.parse returned found { chain.is_wired_as(found, wiring) }
    } else {
      report.calls.size == 1
    }
  }
}

// Claims on files: nothing gets around the checks in files.stet.

// A file is only ever written by `io.save_or_print`, which saves all of it or none.
claim never uses files except [
  io.read_text,
  io.reader,
  io.Reader.fill,
  io.Reader.read_line,
  io.stat,
  io.is_same_file,
  io.save_or_print,
]

// A reader is only opened on the file at `-o`, so the claims on `io.read_text` cover every input.
claim before io.reader(path) {
  any cli.read<Options>(_, _, _, _, _) returned options {
    options.command is :encode(_, _, _, given)
      and given.out is some(target)
      and target.path() == path
  }
}

// A regular file is only replaced if it was found to be empty, or to begin as a show does.
claim before io.save_or_print(out, _) {
  if out is some(target) and not is_standard_stream(target) {
    (any io.stat(asked) returned found {
      asked == target and (found?.kind != :file or found?.size == 0)
    })
      or (last io.reader(target) returned _
        and last io.Reader.read_line returned some(line)
        and records.is_made_for(line))
  }
}

// The line that's judged is the file's first.
claim before io.Reader.read_line(_, _) { not io.Reader.read_line called }

// Each file that was read has been found not to be the one that's written.
claim before io.save_or_print(out, _) {
  if out is some(target) {
    every io.read_text(input, _) returned _ { io.is_same_file(input, target) returned false }
  }
}

// Nor is it where the shell sends what's printed, unless it's something like a terminal.
claim before io.read_text(input, _) {
  io.is_same_file(input, Stream.output.path) returned false
    or any io.stat(asked) returned found { asked == input and found?.kind != :file }
}

// An error or a warning is kept out of all the command's inputs, whether or not they've been read.
claim before report(inputs, _) {
  any read_command returned command { identical(inputs, command.inputs()[..]) }
}

// That list of inputs has every file that's read.
claim before io.read_text(path, _) {
  any read_command returned command { command.inputs().any(input => input.path() == path) }
}

// Nothing else reports on standard error, unless the command line itself is refused.
claim never uses Log except [report, cli.report]
claim before cli.report(_) { read_command failed _ }
