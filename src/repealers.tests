import ./helpers { cite, one_section, year }

test "a chain has each act so far that repeals a repealer, by date" {
  code = Code.link([
    one_section(1, 2000),
    one_section(2, 2010, "repeals: 1 § 1"),
    one_section(3, 2030, "repeals: 2 § 1\nrevives: 1 § 1"),
    one_section(4, 2020, "repeals: 2 § 1"),
  ])

  repeal = Act { by: cite("2 § 1"), date: year(2010) }
  silent = Step { repeal, later: Act { by: cite("4 § 1"), date: year(2020) }, revives: false }
  stated = Step { repeal, later: Act { by: cite("3 § 1"), date: year(2030) }, revives: true }
  original = cite("1 § 1")
  expect repealed_repealers(code, year(2019)).is_empty()
  expect repealed_repealers(code, year(2020)) == [Chain { original, steps: [silent] }]
  expect repealed_repealers(code, year(2030)) == [Chain { original, steps: [silent, stated] }]
}
