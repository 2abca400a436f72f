// The ranges of numbers that --breaks divides values into.

pub data Break { typed: Text, number: F64 }

pub type Breaks = List<Break> where 1 <= it.size <= 6 and are_rising(it)

fn are_rising(breaks: [Break]) -> Bool {
  for i in 1..breaks.size {
    if not (breaks[i - 1].number < breaks[i].number) { return false }
  }

  true
}

// Reads numbers with commas between them.
pub fn parse(text: Str) -> Breaks? {
  var breaks = List<Break>()
  for part in text.split(',') {
    typed = part.trim()
    breaks.push(Break { typed, number: try typed.to_float() })
  }

  Breaks.of(breaks)
}

// The lowest is first.
pub fn names(breaks: Breaks) -> List<Text> {
  claim result.size == breaks.size + 1

  List.filled_by(breaks.size + 1, range => match range {
    0 => "under {breaks[0].typed}"
    _ if range == breaks.size => "{breaks[range - 1].typed} or more"
    else => "{breaks[range - 1].typed} to under {breaks[range].typed}"
  })
}

pub spec fn is_in_range(breaks: [Break], range: Int, value: Str) -> Bool {
  value.to_float() is some(number)
    and 0 <= range <= breaks.size
    and (range == 0 or not (number < breaks[range - 1].number))
    and (range == breaks.size or number < breaks[range].number)
}

// Returns a position in `names`, or none if the value isn't a number.
pub fn find(breaks: Breaks, value: Str) -> Int? {
  claim (result is none) == (value.to_float() is none)
  claim if result is some(range) { is_in_range(breaks, range, value) }

  number = try value.to_float()
  breaks.find_where(each => number < each.number) else breaks.size
}
