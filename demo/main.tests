import system { FakeLog, FakeStdout }

test "the directory is divided into firms and contacts" {
  var stdout = FakeStdout.new()
  code = with Console = edit stdout, Log = FakeLog.new() { main() }
  expect code == 0
  expect stdout.out.utf8_lossy().trim_end() == """
    firm, values 0 to 6
      firm: Heron Tools
      phone: 555-0100
      contact, values 2 to 3
        name: Ada Okafor
        email: ada@heron.example
      contact, values 4 to 6
        name: Bo Lind
        mobile: 555-0142
    firm, values 7 to 10
      firm: Otter Press
      phone: 555-0177 (out of order)
      (could end elsewhere)
      contact, values 8 to 9
        name: Cy Marsh
        email: cy@otter.example
    firm, values 11 to 16
      firm: Gull Freight
      (could start elsewhere)
      contact, values 12 to 12
        email: desk@gull.example
        (missing name)
      contact, values 13 to 16
        name: Di Varga
        mobile: 555-0190
        email: di@gull.example
        note: closed on Mondays
        (could end elsewhere)
    stray advert: Visit our sponsor!
    cost: 9
    """
}
