// The hand-drawn pieces that the riverbank's thickets are stacked from, in pixels.
//
// A storey is entered at (-150, 0), and left by the tip of its last branch, which is 150 to one
// side of the middle. So any storey fits on any other, once it has been mirrored to suit.
import ./branch { Bow, Branch }
import ./sketch { bough, cane, root, twig }

// A chick that's fresh from the river bows this cane down to the bough.
const wet_landing: List<Branch> = [
  root((120, -8), (230, 70), (370, 105)),
  cane((440, 72), (270, 180), (80, 340), Bow { across: -70, down: 190 }),
]

const dry_landing: List<Branch> = [
  root((-120, -8), (-260, 60), (-420, 95)),
  twig((-485, 62), (-300, 180), (-70, 305), Bow { across: 15, down: 130 }),
]

const bank_top = bough((105, 185), (-35, 260), (-150, 420))

pub const cane_bank = wet_landing + [bank_top]
pub const twig_bank = dry_landing + [bank_top]
pub const both_banks = wet_landing + dry_landing + [bank_top]

// A heavy chick takes the long way round, and a dry one steps straight across.
pub const two_ways: List<Branch> = [
  cane((-230, -18), (10, 88), (250, 345), Bow { across: 50, down: 290 }),
  bough((210, 226), (345, 212), (470, 228)),
  bough((530, 203), (345, 270), (150, 415)),
]

// The short way is through the leaf. The twigs are longer, but they keep a dry chick dry.
pub const second_bath: List<Branch> = [
  bough((150, 30), (-85, -2), (-310, 50)),
  twig((150, 30), (290, 60), (430, 135), Bow { across: 10, down: 90 }),
  twig((490, 95), (300, 190), (85, 305), Bow { across: -15, down: 130 }),
  cane((-370, 0), (-225, 150), (-110, 340), Bow { across: 130, down: 160 }, leaf: 3600),
  bough((-65, 180), (55, 255), (150, 420)),
]

// Both ways end in a twig, so here the leaf on the shorter one is a nuisance.
pub const needless_bath: List<Branch> = [
  bough((-350, 35), (-100, 0), (190, 55), leaf: 6400),
  twig((248, 6), (125, 150), (-40, 280), Bow { across: -20, down: 130 }),
  bough((-350, 35), (-410, 70), (-455, 125)),
  twig((-510, 98), (-370, 180), (-200, 240), Bow { across: 10, down: 110 }),
  bough((-275, 210), (-50, 260), (150, 380)),
]

// The low bough leads only back to the cane. The way on is to dry out at the tip, and ride it up.
pub const lift: List<Branch> = [
  cane((-230, -15), (30, 90), (300, 320), Bow { across: 40, down: 240 }, leaf: 3600),
  bough((-95, 15), (190, 12), (440, 170)),
  bough((370, 268), (250, 322), (150, 430)),
]

// This cane sweeps past its neighbor, so the chick has to be neither too wet nor too dry.
pub const halfway: List<Branch> = [
  bough((-230, -3), (60, 15), (350, 75)),
  cane((420, 50), (130, 170), (-200, 350), Bow { across: -50, down: 270 }, leaf: 2800),
  bough((-150, 208), (-280, 232), (-410, 300)),
  bough((-470, 272), (-320, 350), (-150, 455)),
]

// One soaking has to last for two canes. A chick that dawdles on the second has to take the plunge.
pub const relay: List<Branch> = [
  bough((-70, -3), (-235, 8), (-400, 62), leaf: 4600),
  cane((-460, 20), (-335, 145), (-200, 310), Bow { across: 80, down: 145 }),
  cane((-205, 188), (10, 255), (220, 410), Bow { across: 60, down: 170 }),
  bough((195, 286), (300, 314), (410, 382)),
  bough((470, 355), (320, 432), (150, 520)),
]
