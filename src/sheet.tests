import ./card { Cuts, Direction }
import ./samples { measured, sample_table }

fn sheet_of(rows: Direction, gauged: Direction, cuts: Cuts) -> Text {
  distances = ["2", "9.5", "13.3000000000"].map(word => measured(word))
  card = Card { name: "A", direction: gauged, cuts }
  text(sample_table(), Spacing { direction: rows, distances }, card, [1, 2, 4])
}

test "a card that runs the spacing's way keeps its order" {
  expect sheet_of(:tip_to_handle, :tip_to_handle, :codes([1, 2, 4])) == """
    sheet: A
    gauged: tip to handle
    rows: tip to handle, as on the card
    from tip       depth  code  card cut
    2              0.320  1     1
    9.5            0.305  2     2
    13.3000000000  0.275  4     3

    """
}

test "a worn key that was gauged from the other end is turned around, and cut as new" {
  worn = ["0.321", ".305", "0.2730"].map(word => measured(word))
  expect sheet_of(:handle_to_tip, :tip_to_handle, :measurements(worn)) == """
    sheet: A
    gauged: tip to handle
    rows: handle to tip, the reverse of the card
    from handle    depth  code  card cut  measured
    2              0.275  4     3         0.2730
    9.5            0.305  2     2         .305
    13.3000000000  0.320  1     1         0.321

    """
}
