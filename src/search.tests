import ./samples
import ./score_text

test "a part that only fits in rounds gets the chutes for them" {
  song = score_text.parse(samples.hat_in_rounds)
  expect search_by(song, 64, :fewest) fails :too_deep(_, _)
  expect find_plan(song, 64).plan.chutes.size == 6
}
