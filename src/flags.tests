import ./helpers { cite, flag_of }

test "workers that find a section at the same time flag it once, and lose nothing" {
  found = [
    ("1 § 1", "9 § 1", 4),
    ("1 § 1", "9 § 2", 4),
    ("1 § 2", "9 § 1", 9),
    ("1 § 1", "9 § 1", 6),
  ]
  finds = (found.list() + [found[0]]).map(((section, cited, line)) => Find {
    section: cite(section),
    cites: [Cite { cited: cite(cited), line }],
  })

  with Flags = Board.new() {
    _ = simulate(only: [], () => cores.map(finds, find => flag(find.section, find.cites)))
    expect raised_flags([finds]) == [
      flag_of("1 § 1", [("9 § 1", 4), ("9 § 1", 6), ("9 § 2", 4)]),
      flag_of("1 § 2", [("9 § 1", 9)]),
    ]
  }
}
