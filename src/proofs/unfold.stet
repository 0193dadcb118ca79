// Why copying notes that are already unfolded gives what `written_out` says.
part of unfold

// The repeats around an open one were open when it began.
proof fn repeats_nest(marks: [Mark], end: Int, depth: Int) {
  require 0 <= depth < open_repeats(marks, end).size
  claim open_repeats(marks, open_repeats(marks, end)[depth]) == open_repeats(marks, end)[..depth]
  decreases end

  if depth < open_repeats(marks, end - 1).size { repeats_nest(marks, end - 1, depth) }
}

// What has been sung since a repeat opened is that repeat's passage so far.
proof fn splits_at_open_repeat(marks: [Mark], end: Int, depth: Int) {
  require 0 <= depth < open_repeats(marks, end).size

  spec start = open_repeats(marks, end)[depth]
  claim written_out(marks, 0, end)
    == written_out(marks, 0, start) + written_out(marks, start + 1, end)

  decreases end

  open = open_repeats(marks, end - 1)
  if marks[end - 1] is :repeat_end(_) {
    repeats_nest(marks, end - 1, open.size - 1)
    splits_at_open_repeat(marks, open[open.size - 1], depth)
  } else if depth < open.size {
    splits_at_open_repeat(marks, end - 1, depth)
  }
}

// So a part that's already too long can be refused before the rest is unfolded.
proof fn only_grows(marks: [Mark], earlier: Int, end: Int) {
  require 0 <= earlier <= end <= marks.size
  claim note_count(written_out(marks, 0, earlier)) <= note_count(written_out(marks, 0, end))
  decreases end

  if earlier < end {
    only_grows(marks, earlier, end - 1)
    open = open_repeats(marks, end - 1)
    if open.size > 0 { splits_at_open_repeat(marks, end - 1, open.size - 1) }
  }
}
