// A program that uses the package. It prints a text with notes as HTML, with each guide narrowed to
// the characters that need it.
import markup
import ruby { Segment }

const story =
  "吾輩《わがはい》は猫《ねこ》である。好きな｜食べ物《たべもの》は｜焼き魚《やきざかな》。"

fn narrowed(segment: Segment) -> List<Segment> {
  if segment.kind == :plain { [segment] } else { ruby.align(segment.text, segment.reading) }
}

fn to_html(segment: Segment) -> Html {
  match segment.kind {
    :plain => "{segment.text}"
    :annotated => "<ruby>{segment.text}<rt>{segment.reading}</rt></ruby>"
  }
}

fn main() {
  segments = ruby.parse(story, ruby.aozora).flat_map(narrowed)
  page: Html = "<p>{segments.map(to_html)}</p>"

  Console.print(ruby.base_text(segments))
  Console.print(ruby.full_reading(segments))
  Console.print(page.text())
}
