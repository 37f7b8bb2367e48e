import system { FakeLog, FakeStdout }

test "cues go first, only a fader's last value arrives, a report times out, and shares protect faders" {
  var stdout = FakeStdout.new()
  code = with Console = edit stdout, Log = FakeLog.new() { main() }
  expect code == 0
  expect stdout.out.utf8_lossy().trim_end() == """
    Deliveries
      tick 2: cue 1, sent at tick 2
      tick 5: cue 2, sent at tick 4
      tick 8: fader 2 at 100%, sent at tick 0
      tick 11: fader 1 at 80%, sent at tick 3
      tick 14: dimmers at 41 C, sent at tick 0
      tick 17: dimmers at 43 C, sent at tick 6
    Replacements
      tick 1: fader 1 at 20% became fader 1 at 40%
      tick 2: fader 1 at 40% became fader 1 at 60%
      tick 3: fader 1 at 60% became fader 1 at 80%
    Waits
      tick 0: output waited 2 ticks (received)
      tick 0: monitor waited 6 ticks (timed_out)
      tick 6: monitor waited 2 ticks (sent)
    9 accepted = 6 received + 3 replaced + 0 queued
    A minute with no shares
      17120 of 24000 fader moves were refused
      at most 10 faders and 120 reports were queued
    A minute with 10 places kept for faders, and a ceiling of 32 for reports
      0 of 24000 fader moves were refused
      at most 10 faders and 32 reports were queued
    """
}
