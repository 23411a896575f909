// Checks the exit codes and streams of the built program, PROGRAM, for --help and a wrong option.
import exec

fn main() {
  program = Env.get("PROGRAM") else panic("PROGRAM isn't set")

  helped = exec.run("{program} --help", timeout: 10s)
  help = helped.output_if_ok() else panic("--help didn't exit with 0")
  if not help.contains("--seed N") { panic("--help didn't name --seed N") }

  refused = exec.run("{program} --frob", timeout: 10s)
  if refused.status is not :exited(2) { panic("--frob didn't exit with 2") }
  if not refused.error.contains("unknown option --frob")
      or not refused.unchecked_output.is_empty() {
    panic("--frob wasn't refused on standard error alone")
  }
}
