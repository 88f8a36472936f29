// The bar that stands for a score.
import ./ranking { Score }

// The length of each part, in points.
pub data Bar { cost: Int, feel: Int, ironing: Int }

// A cost that scores below zero has no length, and shrinks the two marks in proportion.
pub fn Bar.new(score: Score) -> Bar {
  // The whole bar is as long as the score, so a lower score never has a longer one.
  claim result.cost + result.feel + result.ironing
    == max(score.cost + score.feel + score.ironing, 0)
  claim result.cost == max(score.cost, 0)
  claim 0 <= result.feel <= score.feel and 0 <= result.ironing <= score.ironing
  claim never panics

  Score { cost, feel, ironing } = score
  if cost >= 0 { return Bar { cost, feel, ironing } }
  length = score.total()
  if length <= 0 { return Bar { cost: 0, feel: 0, ironing: 0 } }
  for_feel = Int(i128(length) * feel / (feel + ironing))
  Bar { cost: 0, feel: for_feel, ironing: length - for_feel }
}

expect Bar(Score { cost: -25, feel: 30, ironing: 20 }) == Bar { cost: 0, feel: 15, ironing: 10 }
