// Decides whose citation a phrase is, and so whether another code's name has it passed over or
// checked by hand. clues.stet finds what this goes by.

pub type Owner =
  | this_code   // It's followed if it's sound.
  | other_code  // It's passed over.
  | either      // It's checked by hand, and a part of it such as "12 § 105" is still flagged.
  | named_last  // It's checked by hand, and none of it is flagged.

// Something in a citation's wording that bears on whose it is. In the examples, U.S.C. and I.R.C.
// are named as other codes, and V.S.A. isn't.
pub table Clue       | is_name: Bool | casts_doubt: Bool {
  name_before_sign   | true          | false  // "12 U.S.C. § 101"
  name_after_title   | true          | false  // "§ 101 of title 12 U.S.C."
  name_apart         | true          | true   // "I.R.C. § 101" or "42 U.S.C., § 1983"
  name_last          | true          | true   // "§ 101 of the I.R.C." or "§ 101, I.R.C."
  name_of_next_sign  | true          | true   // "the effect on § 101 of title 42 U.S.C. § 1983"
  of_this            | false         | true   // "42 U.S.C. § 1983 and 101 of this title"
  unknown_name       | false         | true   // "12 V.S.A. § 101 of title 12 U.S.C."
  section_as_title   | false         | true   // "§ 12 U.S.C. § 101"
  backward_signs     | false         | true   // "42 U.S.C. § 1983 through § 101"
  sign_after_through | false         | false  // "12 U.S.C. § 100 through § 105"
  sign_after_to      | false         | false  // "42 U.S.C. § 5 to section 101", or with a dash
}

// What a citation's clues add up to so far. The reader asks about this at each step, so it's kept
// as a tally, and not as a list to be gone through again.
pub type Clues {
  first_name: Clue? = none,
  has_doubt: Bool = false,
  has_second_sign: Bool = false,
  is_last_sign_named: Bool = false,
}

pub fn Clues.new() -> Clues { Clues {} }

pub fn Clues.gives_name(self) -> Bool { @first_name is not none }

// The clues have to come in the order of the citation's words.
pub fn Clues.add(edit self, clue: Clue) {
  claim @gives_name() == (old @gives_name() or clue.is_name)

  if clue.casts_doubt { @has_doubt = true }
  if clue.is_name {
    if @first_name is none { @first_name = clue }
    @is_last_sign_named = true
  }

  if clue is :sign_after_through | :sign_after_to { @has_second_sign = true }

  // "To" or a dash may be no range at all, as in "apply 42 U.S.C. § 5 to section 101", so the signs
  // on each side of one need a name of their own. Those that "through" joins can share one.
  if clue is :sign_after_to {
    if not @is_last_sign_named { @has_doubt = true }
    @is_last_sign_named = false
  }
}

// The titles are all that the citation gives.
pub fn Clues.owner(self, titles: [Str]) -> Owner {
  claim (result is :this_code) == not @gives_name()

  name = @first_name else return :this_code
  if name is :name_last { return :named_last }
  if @has_doubt or not @is_last_sign_named { return :either }

  // A name before the only sign settles it, even in "42 U.S.C. § 1983 and 101 of title 7".
  if name is :name_before_sign and not @has_second_sign { return :other_code }
  if titles.all(title => title == titles[0]) { :other_code } else { :either }
}
