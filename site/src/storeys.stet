// Names the hand-drawn pieces that thickets are stacked from. Each series has its own, which fit
// together in their own way, and both end in the crown.
//
// A storey's branches are listed in the order that they're climbed. A thicket is refused if a tip
// comes near an earlier branch.
import ./branch { Branch }
import ./deep_storeys
import ./riverbank_storeys
import ./sketch { bough }

pub type Storey =
  | cane_bank
  | twig_bank
  | both_banks
  | two_ways
  | second_bath
  | needless_bath
  | lift
  | halfway
  | relay
  | crown
  | split_bank
  | waterspout
  | swag
  | stairs
  | backtrack
  | false_floor
  | cloudburst
  | wet_top
  | dry_top

// These can go anywhere between a bank and the crown.
pub const middles: List<Storey> = [:two_ways, :second_bath, :needless_bath, :lift, :halfway, :relay]

// These go between the split bank and a top. Each list is named for its storeys' quicker arm.
pub const wet_middles: List<Storey> = [:waterspout, :swag, :stairs]
pub const dry_middles: List<Storey> = [:backtrack, :false_floor, :cloudburst]

pub fn Storey.branches(self) -> List<Branch> {
  match self {
    :cane_bank => riverbank_storeys.cane_bank
    :twig_bank => riverbank_storeys.twig_bank
    :both_banks => riverbank_storeys.both_banks
    :two_ways => riverbank_storeys.two_ways
    :second_bath => riverbank_storeys.second_bath
    :needless_bath => riverbank_storeys.needless_bath
    :lift => riverbank_storeys.lift
    :halfway => riverbank_storeys.halfway
    :relay => riverbank_storeys.relay
    :crown => [bough((-240, -20), (0, 55), (250, 85))]
    :split_bank => deep_storeys.split_bank
    :waterspout => deep_storeys.waterspout
    :swag => deep_storeys.swag
    :stairs => deep_storeys.stairs
    :backtrack => deep_storeys.backtrack
    :false_floor => deep_storeys.false_floor
    :cloudburst => deep_storeys.cloudburst
    :wet_top => deep_storeys.wet_top
    :dry_top => deep_storeys.dry_top
  }
}
