import ./helpers/manual_reader { read_manual }
import ./helpers/samples { built_properly, manual_for, small_manual }

test "the page has a row for each step" {
  expect small_manual().page() == """
    LITEN box: assembly instructions

    Step  Part        Looks like          Screws     Fixed to  Behind
       1  base frame  square frame        2 x 50 mm  -         6
       2  left side   tall board, notch   3 x 50 mm  1         4 or 6
       3  right side  tall board, groove  2 x 50 mm  1         4
       4  back panel  thin sheet          2 x 15 mm  2, 3      -
       5  top panel   flat board          2 x 15 mm  4         -
       6  kick board  wooden bar          2 x 30 mm  1         -

    Screws in the box: 4 x 15 mm, 2 x 30 mm, 7 x 50 mm. There are no spares.
    A part can't come off while another is fixed to it, or its screws are hidden.
    "Behind" lists what hides its screws. Take off any one of those to reach them.
    """
}

test "all of a manual can be read back from its page" (seed: Int) {
  manual = manual_for(seed)
  expect read_manual(manual.page()) == manual
}

test "the page lists the screws that the cabinet takes" (seed: Int) {
  manual = manual_for(seed)
  used = built_properly(manual).places.flat_map(place => place.screws)
  for size in Screw.all {
    expect manual.page().count(
      " {used.count(screw => screw == size)} x {size.millimeters} mm{if size == :long { "." } else { "," }}"
    ) == 1
  }
}
