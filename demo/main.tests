import system { FakeLog, FakeStdout }

test "the demo prints the whole plan, and then the part that needs no restart" {
  var stdout = FakeStdout.new()
  code = with Console = edit stdout, Log = FakeLog.new() { main() }
  expected = """
    The whole batch:
    1. replace db
       db disks.0.size: 100 -> 50 needs replace (rule: disk shrinks)
       db region: (absent) -> "north" needs replace (default: no rule recognizes it)
    2. restart api
       api tls: false -> true needs restart (rule: TLS turned on)
       reconnect spreads from step 1 (replace db)
    3. repaint web
       web theme.color: "red" -> "teal" needs repaint (rule: looks)
    4. reconnect web
       reconnect spreads from step 2 (restart api)

    With a disruption of at most 2:
    1. repaint web
       web theme.color: "red" -> "teal" needs repaint (rule: looks)
    Later: db disks.0.size: 100 -> 50 needs replace of db (disruption 4)
    Later: api tls: false -> true needs restart of api (disruption 3)
    Later: db region: (absent) -> "north" needs replace of db (disruption 4)
    """

  expect code == 0 and stdout.out.utf8_lossy() == "{expected}\n"
}
