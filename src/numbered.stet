// Works out which of a source's numbered lines are new, without any files.
import ./ids { Id, IdSet, Span }

pub type Number = Int where 1 <= it <= 999_999_999_999_999

pub data Numbered { number: Number, payload: [u8] }

pub fn Numbered.span(self) -> Span { Span { first: @number, last: @number } }

// Reads a number, a tab and a record. Returns none if the line has to be refused.
pub fn parse(line: [u8]) -> Numbered? {
  claim if line.cut('\t') is (digits, some(rest))
      and digits.parse_digits(10) is some(number)
      and 0 < number < 1_000_000_000_000_000 {
    result is some(record) and record.number == number and record.payload == rest
  } else {
    result is none
  }

  (digits, some(payload)) = line.cut('\t') else return none
  Numbered { number: try Number.of(try digits.parse_digits(10)), payload }
}

pub type Answer = stored(Id) | repeat | refused

pub Answer is Shown {
  fn text(self) -> Text {
    match self {
      :stored(id) => "{id}"
      :repeat => "repeat"
      :refused => "refused"
    }
  }
}

// An answer for each line, and the records that have to be stored for those answers to be true.
pub data Sifted { answers: List<Answer>, fresh: List<Numbered> }

// Whether one of the first `count` lines has this number.
pub spec fn is_sent(lines: [Numbered?], count: Int, number: Int) -> Bool {
  any at, line in lines {
    at < count and line is some(record) and record.number == number
  }
}

// Whether this is the right kind of answer for the line at that position.
pub spec fn Answer.suits(self, lines: [Numbered?], at: Int, known: IdSet) -> Bool {
  match lines[at] {
    none => self is :refused
    some(record) => if known.has(record.number) or is_sent(lines, at, record.number) {
      self is :repeat
    } else {
      self is :stored(_)
    }
  }
}

// Whether the ids among the answers count up from just past `last_id`, one for each fresh record,
// and each is the answer to that record's own line.
pub spec fn gives_ids(
  answers: [Answer],
  lines: [Numbered?],
  fresh: [Numbered],
  last_id: Int,
) -> Bool {
  fresh.size == id_count(answers) and every at, answer in answers {
    if answer is :stored(id) {
      id == last_id + 1 + id_count(answers[..at])
        and last_id < id <= last_id + fresh.size
        and lines[at] is some(record)
        and identical(record, fresh[id - last_id - 1])
    }
  }
}

spec fn id_count(answers: [Answer]) -> Int { answers.count(answer => answer is :stored(_)) }

// Picks the first line for each number that isn't known yet, and gives them the ids past `last_id`.
pub fn sift(lines: [Numbered?], known: IdSet, last_id: Size) -> Sifted {
  claim result.answers.size == lines.size
  claim every at, answer in result.answers { answer.suits(lines, at, known) }
  claim gives_ids(result.answers, lines, result.fresh, last_id)

  // No number is stored twice, and none is lost or made up.
  claim every j, record in result.fresh {
    every i in 0..j { result.fresh[i].number != record.number }
  }

  claim every number: Int {
    (any record in result.fresh { record.number == number })
      == (is_sent(lines, lines.size, number) and not known.has(number))
  }

  var answers = List<Answer>(), fresh = List<Numbered>(), seen = Set<Int>()
  for index, line in lines {
    invariant answers.size == index
    invariant every at, answer in answers { answer.suits(lines, at, known) }
    invariant gives_ids(answers, lines, fresh, last_id)
    invariant every j, record in fresh {
      every i in 0..j { fresh[i].number != record.number }
    }

    invariant every number: Int {
      seen.has(number) == any record in fresh { record.number == number }
    }

    invariant every number: Int {
      seen.has(number) == (is_sent(lines, index, number) and not known.has(number))
    }

    record = line else {
      answers.push(:refused)
      continue
    }

    if known.has_all(record.span()) or seen.has(record.number) {
      answers.push(:repeat)
    } else {
      seen.add(record.number)
      fresh.push(record)
      answers.push(:stored(last_id + fresh.size))
    }
  }

  Sifted { answers, fresh }
}
