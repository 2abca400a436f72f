// The terms that the claims about the key are stated in. The rules are numbered as in NOTES.md.
part of key

// There's a sample of each kind of mark that's here.
spec fn shows(samples: Kinds, marks: Marks) -> Bool {
  (samples.land or marks.land.size + marks.coasts.size == 0)
    and (samples.route or marks.routes.size == 0)
    and (samples.coast_line or marks.coast_lines.size == 0)
    and (samples.place or marks.places.size == 0)
}

spec fn differ(a: Style, b: Style) -> Bool {
  a.palette != b.palette and a.hatch != b.hatch and a.pen != b.pen and a.symbol != b.symbol
}

spec fn all_look_different(entries: [Entry]) -> Bool {
  every i in 0..entries.size {
    every j in 0..i {
      entries[j].style is some(earlier)
        and (entries[i].style is none
          or (entries[i].style is some(later) and differ(earlier, later)))
    }
  }
}

spec fn has_entry(entries: [Entry], name: Text, style: Style?, marks: Marks) -> Bool {
  style is not none and any entry in entries {
    entry.name == name and entry.style == style and shows(entry.samples, marks)
  }
}

// Rule 8: a grouped feature that's in view has the style of an entry with its group's name, and
// that has nothing in common with any other entry's. A feature with no group has no style.
pub spec fn Key.tells_truth(self, groups: Groups, drawn: [Drawn]) -> Bool {
  @styles.size == drawn.size
    and groups.of_feature.size == drawn.size
    and all_look_different(@entries)
    and every i, each in drawn {
      match groups.of_feature[i] {
        some(group) => each.marks.is_blank()
          or (0 <= group < groups.names.size
            and has_entry(@entries, groups.names[group], @styles[i], each.marks))
        none => @styles[i] is none
      }
    }
}
