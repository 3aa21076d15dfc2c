// Why a timetable is rejected.

pub table Problem     | message: Str {
  not_text            | "the line isn't printable UTF-8 text"
  hidden_line         | "a comment runs on past a line break, which has to be LF or CR LF"
  bad_block           | "expected `block NAME HEADWAY`"
  bad_headway         | "a headway is a whole number of minutes, from 0 to 1,000,000,000"
  reserved_name       | "a block can't be named `block`, `day` or `train`"
  repeated_block      | "this block already has a headway"
  bad_day             | "expected `day NUMBER`, from 1 to 694,444"
  bad_train           | "expected `train NAME`"
  repeated_train      | "a train with this name already starts on this day"
  bad_passage         | "expected `BLOCK ENTER LEAVE`, or a `block`, `day` or `train` line"
  no_train            | "expected a `train` line above this one"
  unknown_block       | "no `block` line above gives this block a headway"
  bad_time            | "expected times such as 06:05 or 24:03"
  too_late            | "the time is more than 1,000,000,000 minutes into the timetable"
  leaves_before_entry | "the train leaves this block before entering it"
  out_of_sequence     | "the train enters this block before the one on its previous line"
  leaves_too_soon     | "the train leaves this block before leaving the previous one"
}

pub data Rejected { line_number: Int, problem: Problem }
