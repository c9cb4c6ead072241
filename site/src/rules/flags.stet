// Laying out the landmarks' names above the timeline. Positions are percentages of its width.

pub const width = 26.0

// A flag that's flipped flies to the left of its pole, since it would run off the right end.
pub data Flag { pole: F64, row: Int, is_flipped: Bool }

// Puts each flag in the first row that has room for it. The poles go from left to right.
pub fn arrange(poles: [F64]) -> List<Flag> {
  var flags = List<Flag>(), row_ends = List<F64>()
  for pole in poles {
    is_flipped = pole + width > 100.0
    left = if is_flipped { pole - width } else { pole }
    row = row_ends.find_where(end => end <= left) else row_ends.size
    if row == row_ends.size { row_ends.push(left + width) } else { row_ends[row] = left + width }
    flags.push(Flag { pole, row, is_flipped })
  }

  flags
}

expect arrange([10.0, 12.0, 14.0, 37.0, 70.0, 95.0]).map(flag => flag.row) == [0, 1, 2, 0, 0, 1]
