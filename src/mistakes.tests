// Puts a program's mistake in words, for the tests of each pass that can find one.
import ./analysis
import ./tokens { Mistake }

// What the attempt returns, or else where its mistake is and what it says.
pub fn outcome(attempt: fn() -> Text fails Mistake) -> Text {
  attempt() catch e { "{e.at.line}:{e.at.column}: {e.message}" }
}

pub fn mistake_in(source: Str) -> Text {
  outcome(() => {
    _ = analysis.analyze(source)
    "none"
  })
}
