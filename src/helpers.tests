import time { Date }
import ./citation { Citation }

pub fn cite(text: Str) -> Citation { Citation.parse(text) else panic("not a citation") }

pub fn year(number: Int) -> Date { Date.of(number, 1, 1) else panic("no such year") }
