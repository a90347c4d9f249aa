// Has real shells read words that took several keys to complete.
import completion { Quoting }
import exec
import ./support/journeys { Journey }

const openings: List<Text> = ["^", "'^", "\"^", "'^'", "\"a\"^", `'a '"b^`, `"a"\ ^`]

fn main() -> u8 {
  var failures = 0
  for opening in openings {
    for journey in Journey.all {
      sample = journeys.sample(Quoting.posix(), ' ', opening, journey)

      // Bash also expands braces, which a plain sh leaves alone.
      for shell in if exec.which("bash") is none { ["sh"][..] } else { ["sh", "bash"][..] } {
        script = `printf '%s\0' ` + sample.line
        options = exec.Start { input_permit: exec.any_input() }
        printed = exec.output(exec.any_command([shell]), options, timeout: 30s, input: script.bytes)
        if not sample.is_read_as(printed, "{shell}, {journey} from {opening}") { failures += 1 }
      }
    }
  }

  if failures == 0 { 0 } else { 1 }
}
