// The text of the line protocol. What a tester typed may hold a key, so a reply only repeats it
// through `echo.shown`.
import ./access { Penalty, SequenceError }
import ./calibration { Parameter }
import ./draft { Draft }
import ./echo
import ./ecu { Reply, Request, Status }
import ./memory { Snapshot }
import ./seed_key { Key }

pub type Command = blank | help | quit | request(Request)

pub table BadLine   | message: Str {
  unknown_command   | "error unknown-command: type help for the commands"
  unknown_parameter | "error unknown-parameter: type help for the names"
  bad_value         | "error bad-value: a value is a whole number, in the range that help shows"
}

pub const greeting = "ok bench ECU ready, type help for the commands"

pub const max_line_size = 1_024

// The last lines, each of which is sent as a connection closes.
pub const bye = "ok bye"
pub const busy = "error busy: the bench has too many connections"
pub const silent = "error silent: closing a connection that isn't in use"
pub const shutting_down = "error shutting-down: the bench is stopping"
pub const line_too_long: Text = "error line-too-long: a line may have {max_line_size} bytes"

pub const unfinished_line =
  "error unfinished-line: the last line had no newline, so it wasn't carried out"

pub fn parse(line: [u8]) -> Command fails BadLine {
  text = line.lower_ascii().utf8_lossy()
  match text.words().list() {
    [] => :blank
    ["help"] => :help
    ["quit"] => :quit
    ["ping"] => :request(:ping)
    ["status"] => :request(:status)
    ["session", "default"] => :request(:start_session(:default))
    ["session", "extended"] => :request(:start_session(:extended))
    ["seed"] => :request(:seed)
    ["key", word] => :request(:key(Key.offered(word)))
    ["read", name] => :request(:read(parse_parameter(name)))
    ["calibration"] => :request(:calibration)
    ["faults"] => :request(:faults)
    ["write", name, digits] =>
      :request(:update(:write(parse_parameter(name), parse_number(digits))))
    ["stage", name, digits] => :request(:stage(parse_parameter(name), parse_number(digits)))
    ["draft"] => :request(:draft)
    ["discard"] => :request(:discard)
    ["apply", digits] => :request(:update(:apply(parse_number(digits))))
    ["undo", digits] => :request(:update(:undo(parse_number(digits))))
    ["clear-faults"] => :request(:update(:clear_faults))
    ["power-cycle"] => :request(:power_cycle)
    else => fail BadLine.unknown_command
  }
}

// A blank line gets no reply, with or without its newline.
pub fn is_blank(line: [u8]) -> Bool {
  command = parse(line) catch _ { return false }
  command is :blank
}

fn parse_parameter(name: Str) -> Parameter fails BadLine {
  Parameter.from_label(name) else fail BadLine.unknown_parameter
}

fn parse_number(digits: Str) -> Int fails BadLine { digits.to_int() else fail BadLine.bad_value }

pub fn format_bad_line(bad_line: BadLine, line: [u8]) -> Text {
  // Nothing that's typed can split the reply in two, or reach a terminal as a control code.
  claim echo.is_printable(result.bytes)

  "{bad_line.message}; you sent: {echo.shown(line)}"
}

pub fn format(reply: Reply) -> Text {
  // The count and the wait reach the tester as the control unit gave them.
  claim if reply.shown_penalty() is some(shown) {
    result.ends_with("failures={shown.failures} wait-ms={shown.wait_ms()}")
  }

  match reply {
    :pong => "ok pong"
    :status(status) => format_status(status)
    :session_started(kind) => "ok session {kind.name}"
    :seed(:granted(seed)) => "ok seed {seed.digits}"
    :seed(:locked_out(penalty)) => "error locked-out: {format_penalty(penalty)}"
    :key(:unlocked) => "ok unlocked"
    :key(:wrong(penalty)) => "error wrong-key: {format_penalty(penalty)}"
    :seed(:out_of_sequence(error)) | :key(:out_of_sequence(error)) => format_sequence_error(error)
    :value(parameter, value) => "ok {parameter.label} {value}"
    :update(:written(parameter, snapshot)) =>
      "ok {parameter.label} {snapshot.calibration.value(parameter)}"
    :calibration(snapshot) => format_calibration(snapshot)
    :faults(codes) => "ok faults {if codes.is_empty() { "none" } else { codes.join(" ") }}"
    :update(:faults_cleared) => "ok faults cleared"
    :update(:applied(snapshot)) => "ok applied revision={snapshot.revision}"
    :update(:undone(snapshot)) => "ok undone revision={snapshot.revision}"
    :update(:conflict(revision)) => "error conflict: revision={revision}"
    :update(:no_draft) => "error no-draft: stage a value first"
    :update(:partial_draft) =>
      "error partial-draft: a line was refused, so check the draft and apply again"
    :update(:nothing_to_undo) => "error nothing-to-undo: the unit remembers no earlier calibration"
    :stage(:staged(parameter, value)) => "ok staged {parameter.label} {value}"
    :draft(draft) => format_draft(draft)
    :update(:out_of_range(parameter)) | :stage(:out_of_range(parameter)) =>
      "error out-of-range: {parameter.label} is {format_range(parameter)}"
    :locked => "error locked: unlock this session with a seed and its key first"
    :power_cycled => "ok power cycled"
  }
}

fn format_calibration(snapshot: Snapshot) -> Text {
  values =
    Parameter.all.map(parameter => "{parameter.label}={snapshot.calibration.value(parameter)}")
  "ok calibration revision={snapshot.revision} {values.join(" ")}"
}

fn format_draft(draft: Draft) -> Text {
  if not draft.has_values() { return "ok draft none" }
  values = Parameter.all.filter_map(
    parameter => draft.value(parameter).map(value => "{parameter.label}={value}")
  )
  "ok draft {values.join(" ")}"
}

fn format_range(parameter: Parameter) -> Text {
  "{parameter.low} to {parameter.high} {parameter.unit}"
}

fn format_sequence_error(error: SequenceError) -> Text {
  match error {
    :not_extended => "error not-extended: start an extended session first"
    :already_unlocked => "error already-unlocked: this session needs no key"
    :no_seed => "error no-seed: this session has no valid seed, so ask for a new one"
  }
}

fn format_status(status: Status) -> Text {
  session = match status.phase {
    :default => "session=default access=locked"
    :locked | :challenged(_) => "session=extended access=locked"
    :unlocked => "session=extended access=unlocked"
  }

  "ok {session} {format_penalty(status.penalty)}"
}

fn format_penalty(penalty: Penalty) -> Text {
  "failures={penalty.failures} wait-ms={penalty.wait_ms()}"
}

const command_help = """
  # session extended  start a new extended session, which is locked
  # session default   go back to the default session
  # seed              get a seed, which replaces every earlier one
  # key KEY           unlock this session, with one attempt for each seed
  # status            show this session, the wrong keys and the wait
  # ping              keep this session alive
  # read NAME         show a calibration value
  # calibration       show the revision and all four values
  # write NAME VALUE  set a calibration value, if this session is unlocked
  # stage NAME VALUE  put a value in this session's draft, if it's unlocked
  # draft             list the staged values
  # discard           empty the draft
  # apply REVISION    store the whole draft, if the unit is still at that revision
  # undo REVISION     take back the latest write or apply, on the same condition
  # faults            list the stored fault codes
  # clear-faults      clear them, if this session is unlocked
  # power-cycle       end every session, and reset the count of wrong keys
  # quit              disconnect
  """

pub fn help() -> Text {
  parameters =
    Parameter.all.map(parameter => "#   {parameter.label.pad_end(16)}{format_range(parameter)}")
  "{command_help}\n# NAME is one of:\n{parameters.join("\n")}\nok"
}
