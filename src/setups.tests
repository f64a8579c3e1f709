// Sets up the program as main does, for the tests that begin further in. This is apart from
// plain.tests, which calls none of the program's code.
import ./books { Row }
import ./chests { Reading }
import ./cranks { Crank, Speed }
import ./organ_file
import ./organs { Organ }
import ./passages { Passage }
import ./plain { Model }
import ./reviews { Review }

// `text` is what the given book was read from.
pub data Setup { organ: Organ, crank: Crank, text: Text, given: List<Row>, passage: Passage }

// The passage is the whole book.
pub fn Setup.read(organ_text: Str, text: Str, speed: Speed = 60) -> Setup {
  organ = organ_file.parse(organ_text)
  given = books.parse(text, organ.reader.tracks)
  passage = Passage.whole(given)
  Setup { organ, crank: Crank.of(organ, speed), text, given, passage }
}

pub fn Setup.of(model: Model) -> Setup {
  (first, last) = model.passage_ends()
  whole = Setup.read(model.organ_text(), model.book_text(), model.speed)
  Setup { ..whole, passage: Passage { first, last } }
}

pub fn Setup.given_readings(self) -> List<Reading> {
  chests.perform(@organ, @crank, @given).readings
}

pub fn Setup.review(self, shorten: Bool = false) -> Review {
  with_cuts = Review.of(@organ, @crank, @given, @passage)
  if shorten { with_cuts.shortened(@organ, @crank) } else { with_cuts }
}

// Returns suggested.book, and expects it to read back as the suggestion.
pub fn Setup.suggested_text(self, review: Review) -> Text {
  text = review.suggested_text(@text).into_text() else panic("it was text")
  expect books.parse(text, @organ.reader.tracks) == review.suggested
  text
}

// What the program made of a model's book. `suggested` is read from the text that it suggested.
pub data Outcome { setup: Setup, review: Review, given: Model, suggested: Model }

pub fn Outcome.of(given: Model, shorten: Bool = false) -> Outcome {
  setup = Setup.of(given)
  review = setup.review(shorten)
  suggested = given.with_book(setup.suggested_text(review))
  Outcome { setup, review, given, suggested }
}
