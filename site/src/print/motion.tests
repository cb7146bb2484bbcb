import ../tangle { Grip }
import ../testing/samples { cane, fork }

test "the printed chick swings across from the tip that it left, and is then exactly on the pink" {
  before = Chick { place: :perch(Grip { branch: cane, along: whole }, 0), water: 1450 }
  chick = before.step(fork(), :right)
  var motion = Motion()
  motion.follow(fork(), before, chick, :right, 0.01)
  expect (motion.feet(fork(), chick) - Spot(600.0, -239.0)).length() < 0.001
  motion.advance(0.14)
  expect motion.feet(fork(), chick) == Spot(600.0, -214.0) and motion.settled() == 1.0
}
