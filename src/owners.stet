// Decides whose citation a phrase is, and so whether another code's name has it passed over or
// checked by hand. clues.stet finds what this goes by.

pub type Owner =
  | this_code   // It's followed if it's sound.
  | other_code  // It's passed over.
  | either      // It's checked by hand, and a part of it such as "12 § 105" is still flagged.
  | named_last  // It's checked by hand, and none of it is flagged.

// Something in a citation's wording that bears on whose it is. In the examples, U.S.C. and I.R.C.
// are named as other codes, and V.S.A. isn't.
pub table Clue       | is_name: Bool | casts_doubt: Bool {
  name_before_sign   | true          | false  // "12 U.S.C. § 101"
  name_after_title   | true          | false  // "§ 101 of title 12 U.S.C."
  name_apart         | true          | true   // "I.R.C. § 101" or "42 U.S.C., § 1983"
  name_last          | true          | true   // "§ 101 of the I.R.C." or "§ 101, I.R.C."
  name_of_next_sign  | true          | true   // "the effect on § 101 of title 42 U.S.C. § 1983"
  of_this            | false         | true   // "42 U.S.C. § 1983 and 101 of this title"
  unknown_name       | false         | true   // "12 V.S.A. § 101 of title 12 U.S.C."
  section_as_title   | false         | true   // "§ 12 U.S.C. § 101"
  backward_signs     | false         | true   // "42 U.S.C. § 1983 through § 101"
  sign_after_through | false         | false  // "12 U.S.C. § 100 through § 105"
  sign_after_to      | false         | false  // "42 U.S.C. § 5 to section 101", or with a dash
}

// The clues are in the order of the citation's words, and the titles are all that it gives.
pub fn owner_of(clues: [Clue], titles: [Str]) -> Owner {
  claim (result is :this_code) == not gives_name(clues)

  if not gives_name(clues) { return :this_code }
  if clues.has(:name_last) { return :named_last }

  is_clear = not clues.any(clue => clue.casts_doubt)
    and names_each_sign(clues)
    and (names_only_sign(clues) or titles.all(title => title == titles[0]))
  if is_clear { :other_code } else { :either }
}

pub fn gives_name(clues: [Clue]) -> Bool { clues.any(clue => clue.is_name) }

// "To" or a dash may be no range at all, as in "apply 42 U.S.C. § 5 to section 101", so the signs
// on each side of one need a name of their own. Those that "through" joins can share one.
fn names_each_sign(clues: [Clue]) -> Bool {
  var is_named = false
  for clue in clues {
    if clue.is_name { is_named = true }
    if clue is :sign_after_to {
      if not is_named { return false }
      is_named = false
    }
  }

  is_named
}

// Such a name settles it, whatever title follows, as in "42 U.S.C. § 1983 and 101 of title 7".
fn names_only_sign(clues: [Clue]) -> Bool {
  clues.has(:name_before_sign)
    and not clues.any(clue => clue is :sign_after_through | :sign_after_to)
}
