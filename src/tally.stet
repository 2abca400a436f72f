// Counts what became of the features.
import ./drawing { Drawn, Fate }

pub data Tally { whole: Int = 0, clipped: Int = 0, out_of_view: Int = 0 }

pub fn Tally.add(edit self, fate: Fate) {
  match fate {
    :whole => @whole += 1
    :clipped => @clipped += 1
    :out_of_view => @out_of_view += 1
  }
}

pub fn of(drawn: [Drawn]) -> Tally {
  // Every feature is counted once, under what became of it.
  claim result.whole + result.clipped + result.out_of_view == drawn.size
  claim result.whole == drawn.count(each => each.marks.fate() == :whole)
  claim result.clipped == drawn.count(each => each.marks.fate() == :clipped)
  claim result.out_of_view == drawn.count(each => each.marks.is_blank())

  var counts = Tally {}
  for each in drawn { counts.add(each.marks.fate()) }
  counts
}

pub fn Tally.summary(self) -> Text {
  total = (@whole + @clipped + @out_of_view).with_noun("feature", "features")
  "{total}: {@whole.with_commas()} drawn whole, {@clipped.with_commas()} clipped, {@out_of_view.with_commas()} out of view"
}
