expect ["2.5", " 2,5 cm", "2,5см", "2.46", "3", ".1"].map(text => read_thickness(text) else 1)
  == [25, 25, 25, 25, 30, 1]

expect ["", "0", "0.04", "-1", "30.1", "1e1", "1.2.3", "thick"].all(
  it => read_thickness(it) is none
)

expect read_width("0") == 0 and read_width("1000") == 10_000 and read_width("1000.1") is none
expect tidy(" War \t and|or\nPeace ") == "War and/or Peace"

test "a length reads back as it was written" (width: Width) {
  expect read_width(centimeters(width)) == width
}
