// Finds the restart records that share a line with something else, or are damaged.
part of records

// The power can fail in the middle of a comment too, and the restart record then lands on its end.
fn ends_in_restart(comment: [u8]) -> Bool {
  comment.ends_with("R;") or (comment.contains("R,") and comment.ends_with(";"))
}

// Says whether a damaged line has to be taken for a restart. When the power fails in the middle of
// a line, the restart record lands on the end of it, and no other record has an R in it.
fn may_hide_restart(damaged_line: [u8]) -> Bool {
  line = damaged_line.trim()
  line.has('R') or not (line.starts_with("T,") or line.starts_with("P,"))
}

// A restart may have any fields, so a record that runs on from one that was cut short looks like
// more of them.
fn ends_in_another_record(chain: Chain, line: [u8]) -> Bool {
  for at in 1..line.size {
    if not (line[at..].starts_with("T,") or line[at..].starts_with("P,")) { continue }
    tail = read_record(chain, line[at..]) catch _ { none }
    if tail is not none { return true }
  }

  false
}

// The line ends in `R;`, or has `R,` in it and ends in `;`.
spec fn has_restart_at_end(line: [u8]) -> Bool {
  text = line.trim()
  last = text.size - 1
  last >= 1
    and text[last] == ';'
    and (text[last - 1] == 'R' or any at in 0..last { text[at] == 'R' and text[at + 1] == ',' })
}
