title: 12

section: 80 Legal rate of interest
enacted: 1990-01-01
  The legal rate is six percent a year.

section: 90 Farm loans
enacted: 1995-01-01
  The state may lend to farms.

section: 101 Small lender grants
enacted: 2019-07-01
sunset: 2027-06-30
  (a) The state shall pay a grant to each small lender.

section: 102 Reports
enacted: 2019-07-01
sunset: 2030-06-30
  A lender that's paid under § 101 shall report each year.
