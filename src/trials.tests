import ./setups { Setup }

// There's next to no pump, so each hole of the pipe takes 100 ml for good, which is 200 in each of
// its 500 ticks. The drum leaves the reservoir short if more than 50 ml has gone.
fn trial_of(book: Str) -> Trial {
  organ = """
    reader tracks=2 rows_per_turn=2
    bellows pump=1 reservoir=1000
    pipes tone=flute track=1 notes=C4 air=200
    drum sound=bass track=2 air=500
    """
  setup = Setup.read(organ, book)
  Trial.new(setup.organ, setup.crank, setup.given_readings())
}

test "a row is judged again once the air of an earlier one has changed" {
  var trial = trial_of("1.\n..\n.1")
  expect trial.shortage_in(2)?.row == 2
  trial.save_air(0, 200)
  expect trial.shortage_in(2) is none
  trial.spend_air(0, 200)
  expect trial.shortage_in(2)?.row == 2
}

test "a hole is to blame for a shortage up to two turns later" {
  (row, is_blamed) = each((1, true), (4, true), (5, false))
  var trial = trial_of("1.\n{"..\n".repeat(row - 1)}.1")
  shortage = trial.shortage_in(row) else panic("the drum leaves it short")
  expect trial.is_to_blame(0, shortage) == is_blamed
}
