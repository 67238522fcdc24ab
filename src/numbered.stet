// Works out which of a source's numbered lines are new, without any files.
import ./ids { Id, IdSet, Span }

pub type Number = Int where 1 <= it <= 999_999_999_999_999

pub data Numbered { number: Number, payload: [u8] }

pub fn Numbered.span(self) -> Span { Span { first: @number, last: @number } }

// Reads a number, a tab and a record. Returns none if the line has to be refused.
pub fn parse(line: [u8]) -> Numbered? {
  (digits, some(payload)) = line.cut('\t') else return none
  Numbered { number: try Number.of(try digits.parse_digits(10)), payload }
}

pub type Answer = stored(Id) | repeat | refused

pub Answer is Shown {
  fn text(self) -> Text {
    match self {
      :stored(id) => "{id}"
      :repeat => "repeat"
      :refused => "refused"
    }
  }
}

// An answer for each line, and the records that have to be stored for those answers to be true.
pub data Sifted { answers: List<Answer>, fresh: List<Numbered> }

// Picks the first line for each number that isn't known yet, and gives them the ids past `last_id`.
pub fn sift(lines: [Numbered?], known: IdSet, last_id: Size) -> Sifted {
  var answers = List<Answer>(), fresh = List<Numbered>(), seen = Set<Int>()
  for line in lines {
    record = line else {
      answers.push(:refused)
      continue
    }

    if known.has_all(record.span()) or seen.has(record.number) {
      answers.push(:repeat)
    } else {
      seen.add(record.number)
      fresh.push(record)
      answers.push(:stored(last_id + fresh.size))
    }
  }

  Sifted { answers, fresh }
}
