// Starts a real shell, for the scripts that have one read completed words.

import exec

// How a shell is set up before it reads the commands.
pub table Setup   | preamble: Str {
  plain           | ""
  // As at a prompt, ! and ^ recall an earlier command, and errors are printed with the rest.
  with_history    | "exec 2>&1\nset -o history -o histexpand\n: earlier\n"
  // Errors are printed with the rest, and even a syntax error doesn't fail the call.
  allowing_errors | "exec 2>&1\ntrap 'exit 0' EXIT\n"
}

// Returns what the shell prints. It fails if the shell does.
pub fn output(shell: Str, commands: Str, setup: Setup = :plain) -> Text {
  script = setup.preamble + commands
  options = exec.Start { input_permit: exec.any_input() }
  exec.output(exec.any_command([shell]), options, timeout: 30s, input: script.bytes)
}

pub fn has_bash() -> Bool { exec.which("bash") is not none }

// Returns a script's exit code, for a check that's only made if bash is installed.
pub fn check_with_bash<E>(passes: fn() -> Bool fails E) -> u8 fails E {
  if not has_bash() or passes() { 0 } else { 1 }
}
