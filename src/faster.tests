import ./organ_file

// The figure can move for one tick but not for two. Its row lasts one tick at speeds 172 to 179,
// 200 to 224, and 240 up.
fn slowest_above(speed: Speed) -> Speed? {
  organ = organ_file.parse("""
    reader tracks=1 rows_per_turn=200
    bellows pump=1 reservoir=10
    figure name=hog track=1 air=4000
    """)
  (crank, book) = (Crank.of(organ, speed), books.parse(".\n.\n.\n1", 1))
  slowest_enough(organ, crank, book, chests.perform(organ, crank, book).readings)
}

test slowest_above {
  1   => 172
  171 => 172
  180 => 200
  225 => 240
  299 => 300
  300 => none
}
