import ./card { Direction }
import ./samples { measured, sample_table }

fn gauged(words: Str) -> Cuts { :measurements(words.words().map(word => measured(word))) }

fn card_of(cuts: Cuts, direction: Direction = :handle_to_tip) -> Card {
  Card { name: "A", direction, cuts }
}

test "codes become the table's measurements, in the card's direction" {
  direction = each(Direction.all)
  expect convert(sample_table(), card_of(:codes([1, 3, 3, 5]), direction))
    == :converted(card_of(gauged("0.320 0.290 0.290 0.260"), direction))
}

test "measurements become codes, in the card's direction" {
  direction = each(Direction.all)
  expect convert(sample_table(), card_of(gauged("0.322 0.288 0.29 0.261"), direction))
    == :converted(card_of(:codes([1, 3, 3, 5]), direction))
}

test "every step that's too large is refused, in either form" {
  cuts = each(Cuts.codes([1, 4, 1, 2, 5]), gauged("0.320 0.275 0.320 0.305 0.260"))
  expect convert(sample_table(), card_of(cuts))
    == :refused([:too_steep(0, 1, 4), :too_steep(1, 4, 1), :too_steep(3, 2, 5)])
}

test "a code that isn't in the table is refused" {
  expect convert(sample_table(), card_of(:codes([0, 1, 35264])))
    == :refused([:unknown_code(0, 0), :unknown_code(2, 35264)])
}

test "a doubtful cut hides no other fault, and doesn't make its neighbors adjacent" {
  expect convert(sample_table(), card_of(gauged("0.320 0.298 0.260 0.320")))
    == :refused([:doubtful(1, measured("0.298")), :too_steep(2, 5, 1)])
}

test "a key with one cut has no step" {
  expect convert(sample_table(), card_of(:codes([5]))) == :converted(card_of(gauged("0.260")))
}
