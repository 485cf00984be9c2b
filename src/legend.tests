import ./cells { Cells }

test "each entry's picture is the thing that it names" {
  pictures = [
    ("Sweeper", "██►▒"),
    ("Belt", " ►► "),
    ("Floor", "    "),
    ("Grating", "┼┼┼┼"),
    ("Magnetic finger", "o━━C"),
    ("Steel", "o══o"),
    ("Springy finger", "oWW━"),
    ("Pit", "▛▀▀▜"),
    ("Stiff finger", "o━━━"),
    ("Ladder", "╟──╢"),
    ("Switch", "╭AA╮"),
    ("Door", "█AA█"),
    ("Lever", "  /o"),
    ("Tunnel", "████"),
  ]
  expect pictures.size == entries.size

  var frame = Frame.new((2 * entry_width, height))
  draw(edit frame)
  shown = Cells(frame)
  for index, (name, top) in pictures {
    expect shown.text(index % 2 * entry_width, index / 2 * 2, 30).trim_end() == "{top} {name}"
  }
}
