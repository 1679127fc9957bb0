// One of the board's cases, with whatever the reviewers have made of its script.
import codec
import json { Json }
import ./cases { Case, script_of }
import ./script { Entry, Script }

pub data Review { case: Case, script: Script }
pub Review is Json

pub fn Review.new(case: Case) -> Review { Review { case, script: script_of(case) } }

pub fn Review.is_changed(self) -> Bool { @script != script_of(@case) }

// Text for the page's address. A case that's unchanged goes by its name.
pub fn Review.to_link(self) -> Text {
  if @is_changed() { codec.base64(json.encode(self)) } else { @case.name }
}

// A link may have been cut short, or written by hand.
pub fn from_link(text: Str) -> Review? {
  if Case.from_name(text) is some(case) { return Review(case) }
  decoded = try codec.from_base64(text)
  var review = try json.try_decode<Review>(try decoded.utf8())
  review.script.entries.sort_by(entry => entry.at)
  review
}

test "any review comes back from its link" (case: Case, entries: List<Entry>) {
  var review = Review(case)
  for entry in entries { review.script.add(entry.at, entry.command) }
  expect from_link(review.to_link()) == review
}

test "a link that's damaged, or out of range, is refused" {
  link = codec.base64(
    `{"case":"blank","script":{"entries":[{"at":9,"command":{"set_wait":["too_hot",1]}}]}}`
  )
  expect from_link(link) is not none and from_link(link[..40]) is none
  json_text = (codec.from_base64(link) else panic("it was just encoded")).utf8_lossy()
  for (good, bad) in [(",1]", ",0]"), (":9,", ":241,"), ("too_hot", "too_wet")] {
    expect from_link(codec.base64(json_text.replace(good, bad))) is none
  }
}
