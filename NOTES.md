# Notes

## Open questions about the spec
- **Does a timetable repeat?** The spec doesn't say which day a train that starts at 00:01 is on. Here a timetable repeats after its last day, which is daily unless it has `day` lines. So that train follows the one that leaves at 23:59, by two minutes. A fixed start to the service day, such as 03:00, would hide the conflicts on either side of it. The price is that a timetable that runs only once needs an empty last day.
- **Midnight or a mistake?** Both 23:58 to 00:03 and 10:05 to 10:00 go backwards, and the spec carries one and rejects the other. Here a step back of more than 12 hours crosses midnight, and a smaller one doesn't.
- **Is a stop of 12 hours or more likely after midnight?** Once a train has passed midnight, a time that's 12 hours or more ahead is read as a step back to the day before. So `00:03 12:30` is rejected there as leaving before entering, like `00:03 23:58`, though both are accepted on a train's first line. `36:30` says what's meant. Carrying every such time would accept swapped times.
- **Can a train conflict with its own next run?** Here it can't, since the spec speaks of pairs. So a daily train that holds a block from 00:00 to 23:59 is called clear whatever the headway, though it's reported if it's written under two days. The alternative is to list it against itself.
- **Does a rejected train reject the file?** Here it does, since a report without that train could call an unsafe timetable clear.

## Rules that must always hold
1. Two trains that are closer in a block than its headway are always reported.
2. Trains that keep the headway are never reported, even if the gap is exactly the headway.
3. A pair is reported once for each block, with the earlier train first.
4. The sweep and the pairwise finder list the same pairs in the same order, and no pair or timing is shown unless they do.
5. Midnight neither hides a conflict nor makes one up.
6. A train that leaves a block before entering it is rejected, with its line number.
7. A train that leaves a block before leaving its previous one is rejected, with its line number.
8. A timetable with no trains is never called clear.
9. Each time that `bench` shows is for finding every pair in every block of the timetable.

## Other rules
- Any two trains in a block can conflict, not only neighbours, and trains that overlap conflict even if the headway is 0.
- Of two trains that enter a block in the same minute, the earlier is the one that leaves first, and then the one that's first in the file.
- A train may pass through a block more than once, and never conflicts with itself or its own next run. Two trains that conflict several times in a block are listed at the first of them.
- A train may enter a block before it has left the previous one, but not before it entered that one.
- A time from 24:00 on is never carried. It's the way to write a stay or a wait of 12 hours or more that crosses midnight or comes after it.
- A train's first time is on its own day, so one that starts after that day's midnight is written as `24:10`, or under the next `day`.
- When `bench` repeats a timetable, each run's trains are new trains, as if it were written out. So it can count a train against its own next run, which `check` doesn't.
- Names are single words, and case matters. A block is declared once, above its first use, and can't be named `block`, `day` or `train`. A train's name is used once on each day.
- Lines end in LF or CR LF. A comment that runs on past another kind of line break, such as CR alone, is rejected, since an editor would show the rest as lines of the timetable.
- Only a file's first mistake is reported. A line that leaves its block before the previous one, and has another mistake too, is rejected for the other.
- A mistake on a line is reported in place of the lack of trains.
- A file that changes while it's being read is refused with exit code 2, and isn't read again.
- Times and headways go up to 1,000,000,000 minutes, and `bench` up to 10,000,000 trains, so that the sweep's times fit in 32 bits.
