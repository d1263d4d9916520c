import ./helpers { cite }

test "workers that find a section at the same time flag it once, and lose nothing" {
  pairs = [("1 § 1", "9 § 1"), ("1 § 1", "9 § 2"), ("1 § 2", "9 § 1"), ("1 § 1", "9 § 1")]
  finds = pairs.map(((section, cited)) => Find { section: cite(section), cites: [cite(cited)] })
  with Flags = Board.new() {
    _ = simulate(only: [], () => cores.map(finds, find => flag(find.section, find.cites)))
    expect raised_flags([finds]) == [
      Flag { section: cite("1 § 1"), cites: Set.of([cite("9 § 1"), cite("9 § 2")]) },
      Flag { section: cite("1 § 2"), cites: Set.of([cite("9 § 1")]) },
    ]
  }
}
