test "each result is listed with the inputs that affect it, and how" {
  source = `
    private input s; public input p; public output log; private output vault; var g = 0;
    mask fn m(x) { g = x; return x; }
    fn pick(c, a, unused) { if c { return a; } return 0; }
    fn note(x) { log(x); }
    fn one() { return 1; }
    fn idle() {}
    fn main() { if p { note(m(s)); } vault(pick(s, s, p)); }
    `
  expected = `
    SUMMARIES

    mask fn m(x), line 2
      its result, before it's cleared <- x (data)
      g <- being called (decision), x (data)

    fn pick(c, a, unused), line 3
      its result <- c (decision), a (data)

    fn note(x), line 4
      log <- being called (decision), x (data)

    fn one(), line 5
      its result <- no input

    fn idle(), line 6
      has no result and no effect

    fn main(), line 7
      g <- being called (decision), s (data), p (decision), g (data)
      vault <- being called (decision), s (data, decision)
      log <- being called (decision), s (masked), p (decision)
    `
  var lines = List<Text>()
  write(analysis.analyze(source), line => lines.push(line))
  expect lines.join("\n") == expected
}
