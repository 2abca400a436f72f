// Everything that goes on the handout, worked out and ready to be written.
import ./clip { Point }
import ./drawing { Drawn }
import ./ellipses { Ellipses }
import ./features { Feature }
import ./grid { Grid }
import ./grid_labels
import ./groups { Counts, Groups }
import ./key { Key }
import ./lettering { Label, Space }
import ./page { Paper }
import ./place_labels { PlaceLabels }
import ./projection { Keep, Method }
import ./region { Region }
import ./styles { Style }
import ./tally { Tally }
import ./view { Framing, View }
import ./choice
import ./fill

pub data Request {
  keep: Keep,
  method: Method? = none,  // With none, one is chosen for the region.
  region: Region? = none,  // With none, the map is fitted around the features.
  paper: Paper = :a4,
  title: Text = "",
  groups: Groups? = none,  // These have to be sorted from the same features.
} where method is none or method?.keeps == keep

pub data Sheet {
  title: Text,
  view: View,
  is_projection_named: Bool,
  globe: List<List<Point>>,
  grid: Grid,
  grid_labels: List<Label>,
  ellipses: Ellipses,
  features: List<Drawn>,
  place_labels: PlaceLabels,
  tally: Tally,
  grouped: Grouped?,
}

pub data Grouped { groups: Groups, counts: Counts, key: Key }

pub fn compose(features: [Feature], request: Request) -> Sheet {
  claim if request.groups is none and request.method is none { succeeds }
  claim if succeeds and request.keep == :area {
    result.view.projection.method is :cylindrical_equal_area | :albers | :lambert_azimuthal
  }

  claim if succeeds and request.keep == :shape {
    result.view.projection.method is :mercator | :lambert_conic | :stereographic
  }

  claim if succeeds and request.method is some(method) { result.view.projection.method == method }
  claim if succeeds {
    result.tally.whole + result.tally.clipped + result.tally.out_of_view == features.size
      and result.tally.whole == result.features.count(drawn => drawn.marks.fate() == :whole)
      and result.tally.clipped == result.features.count(drawn => drawn.marks.fate() == :clipped)
      and result.tally.out_of_view == result.features.count(drawn => drawn.marks.is_blank())
  }

  claim if succeeds {
    every drawn in result.features { drawing.fits(result.view.frame, drawn.marks) }
  }

  claim if succeeds { result.features.size == features.size }
  claim if succeeds {
    every i, feature in features {
      drawing.has_no_streak(result.view, feature.shapes, result.features[i].marks)
    }
  }

  claim if succeeds {
    every i, feature in features {
      drawing.is_fair(result.view, feature.shapes, result.features[i].marks.fate())
    }
  }

  claim if succeeds and request.groups is some(given) {
    result.grouped is some(made)
      and identical(made.groups, given)
      and made.counts.are_of(given, result.features)
      and made.counts.add_up_to(result.tally.whole, result.tally.clipped, result.tally.out_of_view)
      and made.key.tells_truth(given, result.features)
  }

  shown = request.region else region.around(features)
  framing: Framing = if request.region is none { :roomy } else { :exact }
  has_key = request.groups is not none
  flattening = match request.method {
    some(method) => choice.named(shown, method)
    none => choice.choose(shown, request.keep)
  }

  view = View(flattening, shown, framing, request.paper, has_key)
  drawn = drawing.draw_all(view, features)
  grouped = request.groups.map(groups => Grouped {
    groups,
    counts: groups.count(drawn),
    key: key.make(groups, drawn),
  })

  lines = grid.draw(view)
  var space = Space(view.page)
  space.reserve_frame(view.frame)

  // The grid's labels make way for these.
  names = place_labels.place(
    view.page,
    view.frame,
    drawn,
    i => grouped is some(found) and found.key.styles[i] is not none,
    edit space,
  )
  Sheet {
    title: request.title,
    view,
    is_projection_named: request.method is not none,
    globe: fill.globe(view).rings,
    place_labels: names,
    grid_labels: grid_labels.place(view, lines, edit space),
    ellipses: ellipses.draw(view, lines),
    grid: lines,
    tally: tally.of(drawn),
    grouped,
    features: drawn,
  }
}

pub fn Sheet.style_of(self, feature: Int) -> Style? { (try @grouped).key.styles[feature] }

// Names the projection, and says what it keeps and why it was chosen.
pub fn Sheet.projection_note(self) -> Text {
  method = @view.projection.method
  start = "{method.title} projection, for {method.keeps.description}"
  if @is_projection_named { return "{start}, as requested" }
  "{start} in {choice.setting_of(@view.region).description}"
}
