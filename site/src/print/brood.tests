import ../chick { stroke }
import ../plan { Plan }
import ../storeys { Storey }

test "she has left her berth in the river by the time that she reaches any root" {
  tangle = Plan { storeys: Storey.all, width: 92 }.grow()
  for root in tangle.branches.filter(it => it.wood == :root) {
    chick = Chick { place: :river(root.base.x / stroke), water: 0 }
    bird = Bird { chick, motion: Motion() }
    expect Brood { player: bird, sister: bird }.sisters_feet(tangle)
      == Spot.from_point(chick.feet(tangle))
  }
}
