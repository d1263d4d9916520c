import ./helpers { year }

fn acts(years: [Int]) -> List<Act> {
  years.map(number => Act { by: Citation { title: "1", section: "1" }, date: year(number) })
}

fn history(sunset: Int? = none, repeals: [Int] = [], revivals: [Int] = []) -> History {
  History {
    enacted: year(2000),
    sunset: sunset.map(number => year(number)),
    repeals: acts(repeals),
    revivals: acts(revivals),
  }
}

test "a section is in force from its enactment until its sunset" {
  section = history(sunset: 2010)
  expect section.status_on(Date { year: 1999, month: 12, day: 31 }) == :not_yet_enacted
  expect section.status_on(year(2000)) == :in_force
  expect section.status_on(Date { year: 2009, month: 12, day: 31 }) == :in_force
  expect section.status_on(year(2010)) == :expired(year(2010))
  expect history().status_on(year(9999)) == :in_force
}

test "a section can be repealed, revived and repealed again" {
  section = history(repeals: [2030, 2010, 2012], revivals: [2020])
  expect section.status_on(year(2009)) == :in_force
  expect section.status_on(year(each(2010, 2019))) == :repealed(year(2010))
  expect section.status_on(year(each(2020, 2029))) == :in_force
  expect section.status_on(year(2030)) == :repealed(year(2030))
}

test "a repeal wins over a revival on the same day" {
  section = history(repeals: [2010, 2020], revivals: [2020])
  expect section.status_on(year(2020)) == :repealed(year(2020))
}

test "a revival doesn't outlast a sunset" {
  section = history(sunset: 2015, repeals: [2010], revivals: [2020])
  expect section.status_on(year(2020)) == :expired(year(2015))
}

test "whichever ended it first names the status" {
  expect history(sunset: 2015, repeals: [2010]).status_on(year(2030)) == :repealed(year(2010))
  expect history(sunset: 2015, repeals: [each(2015, 2020)]).status_on(year(2030))
    == :expired(year(2015))
}
