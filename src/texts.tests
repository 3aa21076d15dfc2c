// Timetables as text, for the tests of the reader.
import sim
import ./network { Network }
import ./plain_reader { Parsed }

// Every block at once, as the finders would get it.
pub fn unpack_all(loaded: Network) -> Parsed {
  Parsed {
    trains: List.filled_by(loaded.train_count(), at => loaded.train_name(u32(at)).utf8_lossy()),
    blocks: loaded.blocks.map(packed => loaded.unpack(packed)),
  }
}

// Names of many lengths, some of which differ only at one end or in the middle.
const block_names: List<Text> = [
  "A",
  "AB",
  "trains",
  "Zürich",
  "Harbour1",
  "Harbour12",
  "North-Junction",
  "North-Junction1",
  "North-Junction-1",
  "North-Junction-12",
  "Upper-Valley-1-Down-Relief-Line",
  "Upper-Valley-2-Down-Relief-Line",
]

// Most are valid. They're laid out in all the ways that are allowed, and run over midnight and up
// to the latest time. The others have a name that's repeated or unknown, or a damaged byte.
pub fn any_timetable(line_count: Int) -> List<u8> {
  oddness = sim.one_of([0, 0, 4, 30])
  mistakes = sim.one_of([0, 0, 0, 2])
  var text = sim.one_of(["", "", "\u{feff}"]).bytes.list()
  var declared = 0, trains = 0, time: Int? = none
  for _ in 0..line_count {
    is_mistake = Sim.below(100) < mistakes
    var words = List<Text>()
    if declared == 0 or (declared < block_names.size and Sim.below(12) == 0) {
      words = ["block", block_names[if is_mistake { 0 } else { declared }], "{Sim.below(5)}"]
      declared += 1
    } else if Sim.below(25) == 0 {
      words = ["day", "{sim.one_of([1, 1, 2, 2, 3, 9, 694_444])}"]
      time = none
    } else if time is some(previous) and Sim.below(6) > 0 {
      enter = max(previous + sim.one_of([0, 0, 0, 0, 1, 30, 200]) - 9 * Int(is_mistake), 0)
      leave = enter + sim.one_of([0, 1, 2, 3, 3, 3, 3, 300])
      name = block_names[Sim.below(if is_mistake { block_names.size } else { declared })]
      words = [name, clock(enter, oddness), clock(leave, oddness)]
      time = leave
    } else {
      trains += 1
      number = if is_mistake or Sim.below(20) < mistakes { Sim.below(trains) } else { trains }
      words = ["train", "{["T", "Ü#", "The-Night-Mail-"][number % 3]}{number}"]
      time = sim.one_of([0, 590, 1430, Sim.below(1440)])
    }

    text.extend(laid_out(words, oddness))
  }

  for _ in 0..Sim.below(1 + mistakes) {
    if text.is_empty() { break }
    text[Sim.below(text.size)] =
      sim.one_of([0, 11, 0x7f, 0xff, '\n', '\r', ' ', '#', '/', ':', '6'])
  }

  if Sim.below(4) == 0 { text = text.replace("\n", "\r\n") }
  if Sim.below(4) == 0 { text.pop() }
  text
}

fn clock(time: Int, oddness: Int) -> Text {
  hours = if Sim.below(100) < oddness { time / 60 } else { time / 60 % 24 }
  "{hours.zero_pad(if Sim.below(100) < oddness { 1 } else { 2 })}:{(time % 60).zero_pad(2)}"
}

fn laid_out(words: [Text], oddness: Int) -> Text {
  var line = usual_or(if words[0] == "train" { "" } else { "  " }, ["", " ", "\t"], oddness)
  for at, word in words {
    if at > 0 { line.add(usual_or(" ", ["   ", "\t", "\r"], oddness)) }
    line.add(word)
  }

  endings = ["\r\n", "\r\n", " \n", "\n\n", " # 10:00 10:05\n", "\n#A 10:00 10:05\n"]
  line + usual_or("\n", endings, oddness)
}

fn usual_or(usual: Str, others: [Str], oddness: Int) -> Text {
  if Sim.below(100) < oddness { sim.one_of(others) } else { usual }
}
