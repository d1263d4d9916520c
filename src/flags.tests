import cores
import ./helpers { cite }

test "workers that find a section at the same time flag it once, and lose nothing" {
  finds = [("1 § 1", "9 § 1"), ("1 § 1", "9 § 2"), ("1 § 2", "9 § 1"), ("1 § 1", "9 § 1")]
  with Flags = Board.new() {
    _ = simulate(only: [], () => cores.map(finds, ((section, cited)) => flag(cite(section), [
      cite(cited),
    ])))
    expect Flags.all().sorted_by(raised => raised.section.sort_key()) == [
      Flag { section: cite("1 § 1"), cites: Set.of([cite("9 § 1"), cite("9 § 2")]) },
      Flag { section: cite("1 § 2"), cites: Set.of([cite("9 § 1")]) },
    ]
  }
}
