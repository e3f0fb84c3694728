import ./examples
import ./sheet_file

fn poster_file(design: Design, paper: Paper, density: Density) -> Text {
  sheet_file.write(design, poster(design, paper, density))
}

fn count(text: Str, part: Str) -> Int { text.split_text(part).list().size - 1 }

test "a poster is the size of its paper, and has both creatures with their details" {
  design = examples.all[0]
  file = poster_file(design, :iso, 8)
  expect file.contains(`width="420mm" height="594mm"`)
  expect poster_file(design, :us, 8).contains(`width="457.2mm" height="609.6mm"`)
  expect file.contains("d=\"{svg.outline_path(design.tiling, :first)}\" fill=\"#f6e3bd\"")
  expect file.contains("d=\"{svg.outline_path(design.tiling, :second)}\" fill=\"#23808f\"")

  // Each creature has one eye, of which the white and the glint are white. So is the bird's breast.
  expect count(file, `fill="#fffdf7" fill-opacity="1"`) == 5
}

test "the tiles reach every corner of the poster" {
  // The window is 372 by 496 mm, so it's 8400 by 11200 units. Upright pairs are 4000 by 2000 and
  // reach it in 4 columns and 3 rows, and so do the ones that are upside down.
  file = poster_file(Design.plain(:half_turn), :iso, 4)
  expect file.contains(`viewBox="-4200.0 -5600.0 8400.0 11200.0"`)
  expect count(file, "<use ") == 24
}

test "a name can't break the file" {
  var design = Design.plain(:slide)
  design.first.name = "<b>\u{1}"
  file = poster_file(design, :iso, 8)
  expect file.contains("&amp; Night</text>")
    and not file.contains("<b>")
    and not file.contains("\u{1}")
}

test "the pairs are laid as they are on the page" {
  // On this floor, the pair that's slid one block down is also half a block to the right.
  file = poster_file(Design.plain(:third_turn), :iso, 4)
  expect file.contains("matrix(-0.500000 0.866025 -0.866025 -0.500000 2700.000000 4676.537180)")

  // A pair runs from x = -1500 to 3000, so one at -6000 reaches the window and one at 6000 doesn't.
  diamonds = poster_file(Design.plain(:slide), :iso, 4)
  expect diamonds.contains("1.000000 -6000.000000 0.000000)")
  expect not diamonds.contains("1.000000 6000.000000 0.000000)")
}
