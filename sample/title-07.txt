title: 7

section: 10 Exempt income
enacted: 2020-01-01
  A grant under 12 § 101(a) isn't income, and nor is a loan
  under 12 § 90.

  "Small lender" has the meaning that 12 § 101 gives it.

section: 11 Interest
enacted: 2005-01-01
  Late tax bears interest at the rate in 12 § 80, except as 12 §§ 100-105 provide.
