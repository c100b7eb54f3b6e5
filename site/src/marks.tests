// The marks of the closing formation, and who is on theirs.
import test_tabs { css, role }
import ./helpers/acting { call_out, open_at, open_muted }
import ./helpers/comparing { degrees, initials }
import ./helpers/reading { arrow, dancers, names }
import ./rules/model { place_of }
import ./rules/programme

with test_tabs

test "only a dancer who faces the right way on their mark is counted" {
  tab = open_muted()
  call_out(tab, "HHH")
  expect dancers(tab) == "4,4> 3,3v 2,3v" and tab.is_visible("0 of 3 in formation")
  call_out(tab, "L")
  expect tab.is_visible("2 of 3 in formation") and tab.count(css(".mark.met")) == 2
  expect tab.count(css(".mark.covered[data-who=ada]")) == 1
  expect tab.is_visible(role(:img, "Ben is in formation"))
    and not tab.is_visible(role(:img, "Ada is in formation"))
  expect tab.texts(css(".roster .sr-only"))[0]
    == "Stands at column 4, row 4, facing north. The mark is at column 4, row 4, facing south."
}

test "a mark that someone stands on has a tag with its initial and facing" {
  tab = open_muted()
  expect tab.count(css(".mark-tag")) == 0
  call_out(tab, "HHHL")
  expect tab.texts(css(".mark-tag.covered")) == ["A"]
  expect tab.texts(css(".mark-tag.met")) == ["B", "C"]

  // Ada faces north on her mark, which points south.
  expect tab.attribute(css(".mark-tag[data-who=ada] path"), "transform")
    == "translate(12 0) rotate(180)"
}

test "on a phone, the tag of a mark that's stood on is in front of the dancer, and can be read" {
  tab = open_muted()
  tab.resize(390, 800)
  call_out(tab, "HRB" + "L".repeat(9))
  tag = ".mark-tag[data-who=col]"
  expect dancers(tab).starts_with("2,4v") and tab.texts(css(tag)) == ["C"]
  expect tab.attribute(css("{tag} path"), "transform") == "translate(12 0) rotate(180)"
  expect tab.count(css(".performer ~ {tag}")) == 1 and tab.count(css("{tag} ~ .performer")) == 0
  expect tab.bounding_box(css("{tag} text")).height >= 14.0
  expect tab.bounding_box(css("{tag} path")).height >= 10.0
}

test "each line of the roster, and each mark, says whose it is" {
  piece = programme.pieces[11]
  tab = open_at(piece.title)
  for i, mark in piece.figure.marks {
    label = ":is(.mark, .mark-tag)[data-who={names[i]}] .label"
    expect tab.texts(css(label)) == [initials[i]]
    expect tab.attribute(css("{label} path"), "transform") is some(turn)
      and turn.ends_with("rotate({degrees(place_of(mark))})")
  }

  call_out(tab, "HLR")
  expect tab.texts(css(".roster li strong")) == ["Ada", "Ben", "Old Col", "Dot", "Eli", "Fay"]
  expect tab.texts(css(".roster .token")) == initials
  expect [2, 3, 6].map(row => arrow(tab, ".roster li:nth-child({row}) [data-call]"))
    == ["right", "hop", "left"]
}
