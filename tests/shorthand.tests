// How the tests write segments. ⟨base/reading⟩ is an annotated one, and each stretch between those
// is the text of one plain segment.
import ruby { Segment }

pub fn shown(segments: [Segment]) -> Text {
  segments
    .map(each => if each.kind is :plain { each.text } else { "⟨{each.text}/{each.reading}⟩" })
    .join("")
}

pub fn segments_of(text: Str) -> List<Segment> {
  var segments = List<Segment>()
  for part in text.split_text("⟩") {
    (before, note) = part.cut_text("⟨")
    if before != "" { segments.push(ruby.plain(before)) }
    if note is some(inside) and inside.cut('/') is (base, some(reading)) {
      segments.push(ruby.annotated(base, reading))
    }
  }

  segments
}
