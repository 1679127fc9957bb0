// One of the board's cases, with whatever the reviewers have made of its script.
import codec
import json { Json }
import ./cases { Case, script_of }
import ./script { Entry, Script }

pub data Review { case: Case, script: Script }

// A review as a link has it. Its entries may be in any order.
data Link { case: Case, script: LinkedScript }
data LinkedScript { entries: List<Entry> = [] }
Link is Json

pub fn Review.new(case: Case) -> Review { Review { case, script: script_of(case) } }

pub fn Review.is_changed(self) -> Bool { @script != script_of(@case) }

// Text for the page's address. A case that's unchanged goes by its name.
pub fn Review.to_link(self) -> Text {
  if not @is_changed() { return @case.name }
  codec.base64(json.encode(Link { case: @case, script: LinkedScript { entries: @script.entries } }))
}

// A link may have been cut short, or written by hand.
pub fn from_link(text: Str) -> Review? {
  if Case.from_name(text) is some(case) { return Review(case) }
  decoded = try codec.from_base64(text)
  link = try json.try_decode<Link>(try decoded.utf8())
  Review { case: link.case, script: Script.of(link.script.entries) }
}

test "any review comes back from its link" (case: Case, entries: List<Entry>) {
  var review = Review(case)
  for entry in entries { review.script.add(entry.at, entry.command) }
  expect from_link(review.to_link()) == review
}

test "a link that's damaged, or out of range, is refused" {
  link = codec.base64(
    `{"case":"blank","script":{"entries":[{"at":9,"command":{"set_wait":["too_hot",1]}}]}}`
  )
  expect from_link(link) is not none and from_link(link[..40]) is none
  json_text = (codec.from_base64(link) else panic("it was just encoded")).utf8_lossy()
  for (good, bad) in [(",1]", ",0]"), (":9,", ":241,"), ("too_hot", "too_wet")] {
    expect from_link(codec.base64(json_text.replace(good, bad))) is none
  }
}

test "a link's commands are put in order of time, and keep their order within a second" {
  link = codec.base64(
    `{"case":"blank","script":{"entries":[{"at":9,"command":{"set_wait":["too_hot",1]}},`
      + `{"at":2,"command":{"set_wait":["too_hot",7]}},`
      + `{"at":2,"command":{"set_wait":["too_hot",5]}}]}}`
  )
  script = (from_link(link) else panic("the link is sound")).script
  expect script.entries.map(entry => entry.at) == [2, 2, 9]
  expect [1, 2, 8, 9].map(second => script.setting_at(second, :too_hot).wait) == [4, 5, 5, 1]
}
