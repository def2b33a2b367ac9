// The words of a report.
import ./panel_log { Doubt, Reading }

fn describe_doubt(doubt: Doubt) -> Text {
  match doubt {
    :no_entries => "its log is empty"
    :unreadable_line(number) => "line {number} of its log isn't an entry"
    :other_style(number) => "line {number} of its log is for another style"
    :not_in_progress(number) => "line {number} of its log ends a panel that wasn't in progress"
    :unfinished_line => "its log stops in the middle of a line"
    :unavailable(reason) => "its log can't be read ({reason})"
  }
}

pub fn describe_reading(reading: Reading) -> Text {
  match reading {
    :known(position) if position.is_knitting => "knitting garment {position.garment}"
    :known(position) => "ready for garment {position.garment}"
    :unknown(doubt) => "position unknown, since {describe_doubt(doubt)}"
  }
}
