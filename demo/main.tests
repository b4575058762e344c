import system { FakeLog, FakeStdout }

test "the demo turns inward, and frees the closed parish" {
  var stdout = FakeStdout.new()
  code = with Console = edit stdout, Log = FakeLog.new() { main() }
  expect code == 0
  expect stdout.out.utf8_lossy().trim() == """
    1020 people cite the census
    outward wave (links: frontier 7, unmarked 13254): examined 7, marked 7
    outward wave (links: frontier 1100, unmarked 11134): examined 1000, marked 999
    inward wave (links: frontier 7093, unmarked 5140): examined 485, marked 245
    inward wave (links: frontier 4900, unmarked 240): examined 240, marked 0
    sweep: examined 260, freed 26
    1992 links examined, against 13000 by ordinary marking
    1000 people cite the census
    """
}
