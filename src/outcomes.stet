// How a run ends, and the one way that it prints to standard output.
import io

// How handling a file ended, from the best to the worst. A run has the worst that any file had.
pub table Outcome | exit_code: u8 {
  fine            | 0
  untidy          | 3
  mistakes        | 1
  failed          | 2
}

pub fn worse_of(a: Outcome, b: Outcome) -> Outcome {
  if Int(a) >= Int(b) { a } else { b }
}

// Returns `outcome`, unless the output is lost. A run that may print for several files gives this
// one's name, for the message.
pub fn print(output: [u8], outcome: Outcome, name: Str? = none) -> Outcome {
  claim (result == outcome and io.printed() == output and Log.line never called)
    or (result == :failed and io.with_stdout failed _ and Log.line called)

  io.with_stdout(add => add(output)) catch e {
    place: LogLine = if name is some(file) { ", at {file}" } else { "" }
    Log.line("controlfmt: the output is incomplete{place}: {e}")
    return :failed
  }

  outcome
}
