// The hand-drawn pieces that deep thickets are stacked from, in pixels.
//
// Each has two arms. The wet one is on the right, and always passes under a leaf. The dry one is on
// the left, and always needs the tip of a twig. So the wet way can't take a dry arm, nor the dry
// way a wet one.
//
// The arms end in two tips, 80 to each side of the middle, which is where the next storey's floor
// is. That storey starts with a twig just under the floor and a bough 160 lower, and both run below
// both tips. So a cane that ends there is a fork: a heavy chick bows it down to the wet arm, and a
// light one steps across to the dry.
//
// Where the wet arm is listed last, the next storey is mirrored, so the ways swap sides.
import ./branch { Along, Bow, Branch }
import ./sketch { Pixels, bough, cane, root, twig }

pub const split_bank: List<Branch> = [
  root((120, -8), (240, 70), (390, 110), leaf: 4400),
  wet_fork((460, 72), (270, 200), 380),
  root((-120, -8), (-280, 55), (-450, 85)),
  twig((-515, 55), (-310, 190), (-80, 375), Bow { across: 15, down: 110 }),
]

// In the next three, the wet arm is much the quicker.

// One tall cane goes straight up, while the twigs go to and fro.
pub const waterspout: List<Branch> = [
  bough((-120, -160), (100, -130), (315, 40)),
  wet_fork((350, -35), (265, 300), 610, leaf: 3000),
  twig((150, -30), (-180, -15), (-482, 65), Bow { across: -10, down: 70 }),
  bough((-545, 42), (-215, 110), (130, 225)),
  twig((195, 190), (-140, 295), (-477, 360), Bow { across: -10, down: 70 }),
  dry_fork((-545, 332), (-310, 435), 610),
]

// One soaking has to last for two canes.
pub const swag: List<Branch> = [
  twig((150, -35), (-170, -15), (-480, 10), Bow { across: -10, down: 70 }),
  twig((-545, 15), (-210, 40), (90, 230), Bow { across: 10, down: 80 }),
  bough((150, 185), (-150, 335), (-460, 320)),
  twig((-530, 290), (-300, 410), (-80, 585), Bow { across: 15, down: 110 }),
  bough((-120, -160), (70, -142), (255, -35)),
  cane((215, -85), (305, 120), (340, 370), Bow { across: 10, down: 170 }, leaf: 7400),
  wet_fork((420, 150), (250, 330), 590),
]

// The leaf is below the cane, so there's no second soaking for a chick that dawdles.
pub const stairs: List<Branch> = [
  bough((-120, -160), (90, -135), (300, 0)),
  bough((335, -55), (275, 130), (190, 290), leaf: 4000),
  wet_fork((245, 235), (150, 400), 640),
  twig((150, -25), (-180, -25), (-482, 30), Bow { across: -10, down: 70 }),
  cane((-545, 2), (-250, 100), (50, 250), Bow { across: 20, down: 130 }),
  twig((115, 215), (-190, 250), (-480, 385), Bow { across: -10, down: 70 }),
  twig((-545, 360), (-300, 480), (-80, 635), Bow { across: 15, down: 110 }),
]

// In the next three, the dry arm is much the quicker. Its cane has a leaf behind the place where
// the chick lands, so a few steps back will make it heavy enough for the wet arm above.

// The wet arm's last leaf is behind the chick too.
pub const backtrack: List<Branch> = [
  twig((150, -20), (-110, -5), (-340, 150), Bow { across: -20, down: 60 }),
  dry_fork((-470, 70), (-250, 270), 580, leaf: 600),
  bough((-120, -165), (180, -140), (470, -50)),
  cane((540, -85), (270, 40), (0, 290), Bow { across: -50, down: 170 }, leaf: 3200),
  bough((-120, 120), (150, 195), (385, 335)),
  wet_fork((545, 295), (305, 385), 580, leaf: 600),
]

// A sodden chick bows the long cane down to a stub that leads nowhere. It has to be only damp.
pub const false_floor: List<Branch> = [
  bough((-120, -165), (170, -145), (460, -70)),
  cane((530, -100), (270, 70), (30, 370), Bow { across: -40, down: 290 }, leaf: 5600),
  bough((50, 95), (-50, 110), (-150, 160)),
  bough((-70, 205), (190, 250), (450, 370)),
  wet_fork((520, 340), (295, 440), 630, leaf: 2800),
  twig((150, -20), (-130, -5), (-380, 170), Bow { across: -20, down: 60 }),
  dry_fork((-510, 90), (-280, 300), 630, leaf: 600),
]

// The wet arm's first cane sweeps past its neighbor if the chick is sodden, or nearly dry. Its
// last leaf is behind the chick again.
pub const cloudburst: List<Branch> = [
  bough((-120, -160), (160, -145), (450, -90)),
  bough((515, -115), (230, -25), (-60, 140), leaf: 5000),
  cane((-125, 115), (155, 205), (365, 465), Bow { across: 30, down: 210 }),
  wet_fork((545, 232), (310, 390), 640, leaf: 600),
  twig((150, -22), (-70, -18), (-270, 70), Bow { across: -15, down: 50 }),
  twig((-225, 20), (-315, 180), (-345, 350), Bow { across: -10, down: 60 }),
  dry_fork((-490, 290), (-265, 420), 640, leaf: 600),
]

// These two bring both arms to the crown, one on each side of the nest. Each is named for the arm
// that's quicker.

pub const wet_top: List<Branch> = [
  twig((150, -30), (-170, -18), (-480, 25), Bow { across: -10, down: 60 }),
  twig((-545, 15), (-270, 65), (10, 125), Bow { across: 10, down: 60 }),
  twig((70, 105), (-40, 160), (-140, 255), Bow { across: -10, down: 50 }),
  bough((-120, -160), (60, -150), (230, -40)),
  bough((255, -100), (215, 50), (150, 180)),
]

pub const dry_top: List<Branch> = [
  twig((150, -22), (-50, -20), (-240, 55), Bow { across: -10, down: 50 }),
  twig((-295, 20), (-190, 125), (-80, 255), Bow { across: 10, down: 60 }),
  bough((-120, -160), (160, -140), (440, -30)),
  bough((500, -65), (340, 60), (150, 190)),
]

fn wet_fork(base: Pixels, middle: Pixels, top: Int, leaf: Along? = none) -> Branch {
  cane(base, middle, (80, top), Bow { across: -40, down: 190 }, leaf: leaf)
}

fn dry_fork(base: Pixels, middle: Pixels, top: Int, leaf: Along? = none) -> Branch {
  cane(base, middle, (-80, top), Bow { across: 40, down: 190 }, leaf: leaf)
}
