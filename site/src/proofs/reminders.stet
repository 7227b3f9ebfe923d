// The induction that ties the gaps' reminders to the days of the diary.
part of reminders

// Among the first `count` stretches, a gap starts on a day just if a pass has run out by then.
proof fn count_gaps(entries: Diary, runs: [Stretch], position: Size, count: Int) {
  require position < entries.size and 1 <= count <= runs.size
  require diary.share_out(runs, entries, entries.size)
    and every run in runs { run.is_true_to(entries) }
  require every entry in entries { (entry.pass is none) == (entry.pass?.fare.term() is none) }

  spec date = entries[position].day.date
  spec lapses =
    position > 0 and entries[position - 1].pass is not none and entries[position].pass is none
  claim runs[1..count].count(it => it.term is none and it.first == date)
    == Int(lapses and position <= diary.position_of(runs[count - 1].last, entries))

  if count > 1 { count_gaps(entries, runs, position, count - 1) }
}
