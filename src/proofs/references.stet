// Why a search for the leftmost, longest match misses no citation.
part of references

spec fn is_next_match(
  numbers: [SectionNumber],
  text: [u8],
  from: Int,
  next: multi_search.Match?,
) -> Bool {
  match next {
    none => every number in numbers {
      every at in from..text.size { not is_signed_at(text, number, at) }
    }
    some(hit) => from <= hit.start
      and 0 <= hit.index < numbers.size
      and is_signed_at(text, numbers[hit.index], hit.start)
      and hit.end == hit.start + "§ ".size + numbers[hit.index].size
      and every number in numbers {
        every at in from..=hit.start {
          if is_signed_at(text, number, at) {
            at == hit.start and number.size <= numbers[hit.index].size
          }
        }
      }
  }
}

// A shorter number at the same place isn't whole, and no other sign starts inside a match.
proof fn only_the_match_is_whole(
  numbers: [SectionNumber],
  text: [u8],
  from: Int,
  hit: multi_search.Match,
  number: SectionNumber,
  at: Int,
) {
  require is_next_match(numbers, text, from, some(hit)), numbers.has(number)

  spec end = at + "§ ".size + number.size
  claim if from <= at < hit.end
      and is_signed_at(text, number, at)
      and (end == text.size or not continues_number(text, end)) {
    at == hit.start and number == numbers[hit.index]
  }
}

spec fn ends_with_number(text: [u8], number: [u8]) -> Bool {
  start = text.size - number.size
  appears_at(text, number, start) and (start == 0 or not is_alphanumeric(text[start - 1]))
}

spec fn ends_with_title(text: [u8], title: [u8]) -> Bool {
  text.last() == some(' ') and ends_with_number(text[..text.size - 1], title)
}
