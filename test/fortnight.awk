# Prints a network's timetable for a fortnight: 60,000 trains on 20 lines of 40 blocks, in no order
# within a day. Each line's trains are evenly spaced, apart from the one in twelve that runs late.

# awk's own rand() differs from one awk to another.
function below(n) { seed = seed * 16807 % 2147483647; return int(seed / 64) % n }
function clock(t) { return sprintf("%02d:%02d", int(t / 60) % 24, t % 60) }

BEGIN {
  seed = 1
  for (b = 0; b < 800; b++) {
    name[b] = sprintf("%c-%02d", 65 + int(b / 40), b % 40)
    pace[b] = 1 + below(3)
    print "block", name[b], 2 + below(3)
  }

  for (day = 0; day < 14; day++) {
    print "day", day + 1
    count = day < 13 ? 4280 : 4360
    for (t = 0; t < count; t++) order[t] = t
    for (left = count; left > 0; left--) {
      pick = below(left); t = order[pick]; order[pick] = order[left - 1]
      blocks = 15 + below(11)
      first = t % 20 * 40 + below(41 - blocks)
      time = int(int(t / 20) * 1440 / (count / 20)) + (below(12) ? 0 : 1 + below(3))
      for (b = t % 20 * 40; b < first; b++) time += pace[b]
      print "train T" ++trains
      for (b = first; b < first + blocks; b++) {
        print "  " name[b], clock(time), clock(time + pace[b])
        time += pace[b]
      }
    }
  }
}
