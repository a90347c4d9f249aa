// Has real shells read words that took several keys to complete.
import completion { Quoting }
import ./support/journeys { Journey }
import ./support/shells

const openings: List<Text> = ["^", "'^", "\"^", "'^'", "\"a\"^", `'a '"b^`, `"a"\ ^`]

fn main() -> u8 {
  var failures = 0
  for opening in openings {
    for journey in Journey.all {
      sample = journeys.sample(Quoting.posix(), ' ', opening, journey)

      // Bash also expands braces, which a plain sh leaves alone.
      for shell in if shells.has_bash() { ["sh", "bash"][..] } else { ["sh"][..] } {
        printed = shells.output(shell, `printf '%s\0' ` + sample.line)
        if not sample.is_read_as(printed, "{shell}, {journey} from {opening}") { failures += 1 }
      }
    }
  }

  if failures == 0 { 0 } else { 1 }
}
