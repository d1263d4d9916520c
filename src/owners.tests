fn owner_of(in_order: [Clue], titles: [Str]) -> Owner {
  var clues = Clues()
  for clue in in_order { clues.add(clue) }
  clues.owner(titles)
}

test owner_of {
  [], []                                      => :this_code
  [:of_this, :sign_after_to], ["7"]           => :this_code
  [:name_before_sign], ["42", "7"]            => :other_code
  [:name_after_title], ["42"]                 => :other_code
  [:name_after_title], ["7", "42"]            => :either
  [:name_apart], []                           => :either
  [:name_before_sign, :sign_after_through], ["42"] => :other_code
  [:name_before_sign, :sign_after_through], ["42", "7"] => :either
  [:name_before_sign, :sign_after_to], ["42"] => :either
  [:sign_after_to, :name_after_title], ["42"] => :either
  [:name_before_sign, :sign_after_to, :name_after_title], ["42", "42"] => :other_code
  [:unknown_name, :name_last], ["12"]         => :named_last
}

test "no citation is passed over if it says of this, or gives a name that wasn't given" (
  before: List<Clue>,
  after: List<Clue>,
) {
  clue = each(Clue.of_this, Clue.unknown_name)
  expect owner_of(before + [clue] + after, ["12"]) is not :other_code
}
