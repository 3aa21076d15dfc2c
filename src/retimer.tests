import sim
import ./plain_retimer { any_draft }

fn retimed(text: Str, within: Within, spare: Spare, is_kept: [Bool]) -> Retimed {
  retime(text, loader.parse(text), within, spare, is_kept)
}

test "the text and the findings are the plain retimer's, and a second run moves nothing" (
  size: u8,
) {
  spare: Spare = each(0, 2, 60)
  draft = any_draft(1 + size % 12)
  within = sim.one_of([0, 1, 3, 10])
  kept = List.filled_by(Sim.below(3), _ => sim.one_of(draft.trains).name)
  is_kept = draft.trains.map(train => kept.has(train.name))
  trace(draft.text())

  (mended, chosen) = draft.retimed(within, spare, kept)
  [before, after] = [draft, mended].map(each => Findings {
    count: each.conflicts().size,
    is_in_conflict: List.filled_by(each.trains.size, train => each.has_conflict(train)),
  }) else panic("there are two")

  text = mended.text().into_bytes()
  expect retimed(draft.text(), within, spare, is_kept)
    == Retimed { text, moves: chosen, before, after }
  expect retimed(mended.text(), within, spare, is_kept)
    == Retimed { text, moves: List.filled(chosen.size, 0), before: after, after }
}

test "a mended text that says anything but the moves is noticed" {
  text = "block A 3\ntrain P\nA 10:00 10:02\nday 2\ntrain Q\nA 24:00 24:02\n"
  draft = loader.parse(text)
  mended = text.replace("24:00 24:02", "24:05 24:07")
  expect is_moved(draft, [0, 5], loader.parse(mended))

  (right, wrong) = each(
    ("24:05", "24:00"),
    ("24:07", "24:08"),
    ("10:00", "10:01"),
    ("24:05 24:07", "00:05 00:07"),
    ("A 3", "A 2"),
    ("train Q", "train R"),
    ("day 2\ntrain Q\nA 24:05 24:07", "train Q\nA 48:05 48:07\nday 2"),
  )
  expect not is_moved(draft, [0, 5], loader.parse(mended.replace(right, wrong)))
}
