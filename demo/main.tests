import system { FakeLog, FakeStdout }

test "the router is recovered with a log, and not without one" {
  var stdout = FakeStdout.new()
  code = with Console = edit stdout, Log = FakeLog.new() { main() }
  expect code == 0
  expect stdout.out.utf8_lossy() == """
    With a log to read:
    0: check_light (dark -> 1, amber -> 3)
    1: plug_in (amber -> 2, green -> 7)
    2: reboot (amber -> 5, green -> 7)
    3: reboot (amber -> 4, green -> 7)
    4: read_log (config_error -> 5, checksum_error -> 6)
    5: restore_config (nothing -> 7)
    6: reflash (nothing -> 7)
    7: done
    Following that for a router that's unplugged:
      check_light: saw dark
      plug_in: saw amber
      reboot: saw amber
      restore_config: saw nothing
      it's now working

    Without one:
    No one plan covers [bad_config, bad_firmware]

    If it can be replaced, and every action costs 1:
    0: replace (nothing -> 1)
    1: done
    That costs 1 at worst.

    With costs in minutes, where replacing it takes 240:
    0: check_light (amber -> 1, dark -> 2)
    1: reboot (amber -> 3, green -> 7)
    2: plug_in (amber -> 4, green -> 7)
    3: read_log (checksum_error -> 5, config_error -> 6)
    4: reboot (amber -> 6, green -> 7)
    5: reflash (nothing -> 7)
    6: restore_config (nothing -> 7)
    7: done
    That costs 37 at worst.

    """
}
