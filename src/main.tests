// Runs the real main on a simulated machine. end_to_end/ has a file of tests for each subject.
import server/scenarios { CommandResult, run_command }

pub fn with_tool(scene: fn()) { scenarios.run(main, autostart: false, scene) }

pub fn prints(lines: Str) -> CommandResult { CommandResult { stdout: "{lines}\n" } }

pub fn refuses(exit_code: u8, message: Str) -> CommandResult {
  CommandResult { exit_code, stderr: "timecode: {message}\n" }
}

// The lines of a run that succeeds, with single spaces between the columns.
pub fn printed_lines(arguments: Str, input: Str = "") -> List<Text> {
  ran = run_command(arguments, input: input)
  expect ran.exit_code == 0 and ran.stderr == ""
  ran.stdout.lines().map(line => line.words().list().join(" "))
}

// The messages that the tests of several subjects expect.
pub const needs_df_or_ndf =
  "it has only colons, but another value is drop-frame, so write df or ndf after its rate"

pub const digits_need_df_or_ndf =
  "it has no separators, but another value is drop-frame, so write df or ndf after its rate"

pub const skipped_label = "drop-frame skips that label, and starts that minute at frame 02"
