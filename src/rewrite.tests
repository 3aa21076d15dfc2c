import sim
import ./journey { Journey, Leg }
import ./texts { any_timetable }
import ./loader

fn rewritten(text: Str, moves: [Int]) -> Text { with_moves(text, moves).utf8_lossy() }

test "a moved train's times are written from its own midnight" {
  expect rewritten("train P\nA 9:00 009:02\ntrain Q\nA 9:00 9:02\n", [5, 0])
    == "train P\nA 09:05 09:07\ntrain Q\nA 9:00 9:02\n"
  expect rewritten("day 2\ntrain P\nA 23:58 0:01\nB 0:01 24:09", [-2])
    == "day 2\ntrain P\nA 23:56 23:59\nB 23:59 24:07"
}

test "marks, spaces, comments and names that look like times are left alone" {
  layout = "\u{feff} train 1:00 # 1:00\r\n\nblock 1:00 3\n#1:00 1:00 1:00\n"
    + "\t1:00\rENTER \tLEAVE # 1:00\r\nday 2 # 1:00\n\n"
  expect rewritten(layout.replace("ENTER", "1:00").replace("LEAVE", "1:00"), [1])
    == layout.replace("ENTER", "01:01").replace("LEAVE", "01:01")
}

fn moved(journey: Journey, move: Int) -> Journey {
  legs = journey.legs.map(leg => Leg {
    ..leg,
    enter: u32(leg.enter + move),
    leave: u32(leg.leave + move),
  })

  Journey { ..journey, legs }
}

fn without_digits(text: [u8]) -> List<u8> { text.filter(byte => not byte.is_digit()) }

test "any timetable reads back with its trains moved, and only digits change" (size: u8) {
  text = any_timetable(size)
  journeys = journey.all_in(loader.parse(text) catch _ { return })
  moves = journeys.map(each => {
    leeway = each.leeway(sim.one_of([1, 10, 720]))
    sim.one_of([0, leeway.earliest, leeway.latest])
  })

  mended = with_moves(text, moves)
  expect journey.all_in(loader.parse(mended))
    == List.filled_by(journeys.size, at => moved(journeys[at], moves[at]))
  expect without_digits(mended) == without_digits(text)
  expect with_moves(text, List.filled(moves.size, 0)) == text
}
