// Everything that can come in a box, and what it looks like.

pub table Screw | millimeters: Int {
  short         | 15
  medium        | 30
  long          | 50
}

pub table Shape | words: Str     | is_metal: Bool {
  frame         | "square frame" | false
  tall_board    | "tall board"   | false
  flat_board    | "flat board"   | false
  sheet         | "thin sheet"   | false
  stick         | "wooden bar"   | false
  metal_strip   | "metal strip"  | true
  bent_metal    | "bent metal"   | true
  box           | "open box"     | false
}

// The parts are in the order of assembly. `position` is where each one belongs, in the words of
// someone who is looking at the cabinet.
pub table Part | title: Str     | shape: Shape | position: Str {
  base_frame   | "base frame"   | :frame       | "on the floor, under everything"
  left_side    | "left side"    | :tall_board  | "standing up on the left"
  right_side   | "right side"   | :tall_board  | "standing up on the right"
  front_rail   | "front rail"   | :stick       | "going across up high, at the front"
  rear_rail    | "rear rail"    | :stick       | "going across up high, by the wall"
  corner_brace | "corner brace" | :bent_metal  | "tucked into a corner inside"
  lower_shelf  | "lower shelf"  | :flat_board  | "lying across the inside, at knee height"
  upper_shelf  | "upper shelf"  | :flat_board  | "lying across the inside, at belt height"
  left_runner  | "left runner"  | :metal_strip | "running front to back, inside on the left"
  right_runner | "right runner" | :metal_strip | "running front to back, inside on the right"
  back_panel   | "back panel"   | :sheet       | "facing the wall"
  top_panel    | "top panel"    | :flat_board  | "lying over the whole lot, under my mug"
  drawer       | "drawer"       | :box         | "sliding in and out at the front"
  hinge        | "hinge"        | :metal_strip | "going up and down one front edge"
  door         | "door"         | :tall_board  | "swinging about at the front"
  handle       | "handle"       | :bent_metal  | "sticking out at me"
  kick_board   | "kick board"   | :stick       | "along the front, down by my toes"
  cornice      | "cornice"      | :stick       | "perched right at the very peak"
}

// Twins have the same shape and take the same screws, so each fits in the other's place.
pub const twins: List<(Part, Part)> = [
  (:left_side, :right_side),
  (:front_rail, :rear_rail),
  (:lower_shelf, :upper_shelf),
  (:left_runner, :right_runner),
]

pub fn Part.twin(self) -> Part? {
  for (first, second) in twins {
    if self == first { return second }
    if self == second { return first }
  }

  none
}

pub fn Part.fits_place_of(self, other: Part) -> Bool {
  claim result == (self == other or twins.has((self, other)) or twins.has((other, self)))

  self == other or @twin() == other
}

// The factory puts a different mark on each of a pair of twins.
pub table Mark | words: Str {
  notch        | "notch"
  groove       | "groove"
  red_dot      | "red dot"
  blue_dot     | "blue dot"
}

test "twins look alike" {
  (first, second) = each(twins)
  expect first.shape == second.shape
  expect first.twin() == second and second.twin() == first
}
