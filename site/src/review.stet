// One of the board's cases, with whatever the reviewers have made of its script and strike time.
import codec
import json { Json }
import ./cases { Case, script_of }
import ./script { Entry, Script }
import ./trials { StrikeTime, usual_strike }

pub data Review { case: Case, script: Script, strike: StrikeTime = usual_strike }

// A review as a link has it. Its entries may be in any order, and an older one has no strike time.
data Link { case: Case, script: LinkedScript, strike: StrikeTime = usual_strike }
data LinkedScript { entries: List<Entry> = [] }
Link is Json

pub fn Review.new(case: Case) -> Review { Review { case, script: script_of(case) } }

pub fn Review.is_changed(self) -> Bool { self != Review(@case) }

// Text for the page's address. A case that's unchanged goes by its name.
pub fn Review.to_link(self) -> Text {
  if not @is_changed() { return @case.name }
  link = Link { case: @case, script: LinkedScript { entries: @script.entries }, strike: @strike }
  codec.base64(json.encode(link))
}

// A link may have been cut short, or written by hand.
pub fn from_link(text: Str) -> Review? {
  if Case.from_name(text) is some(case) { return Review(case) }
  decoded = try codec.from_base64(text)
  link = try json.try_decode<Link>(try decoded.utf8())
  Review { case: link.case, script: Script.of(link.script.entries), strike: link.strike }
}

test "any review comes back from its link" (case: Case, entries: List<Entry>, strike: StrikeTime) {
  var review = Review { ..Review(case), strike }
  for entry in entries { review.script.add(entry.at, entry.command) }
  expect from_link(review.to_link()) == review
}

test "a link that's damaged, or out of range, is refused" {
  link = codec.base64(
    `{"case":"blank","script":{"entries":[{"at":9,"command":{"set_wait":["too_hot",1]}}]}}`
  )
  expect from_link(link) is not none and from_link(link[..40]) is none
  json_text = (codec.from_base64(link) else panic("it was just encoded")).utf8_lossy()
  for (good, bad) in [(",1]", ",0]"), (":9,", ":241,"), ("too_hot", "too_wet")] {
    expect from_link(codec.base64(json_text.replace(good, bad))) is none
  }
}

test "a link's commands are put in order of time, and keep their order within a second" {
  link = codec.base64(
    `{"case":"blank","script":{"entries":[{"at":9,"command":{"set_wait":["too_hot",1]}},`
      + `{"at":2,"command":{"set_wait":["too_hot",7]}},`
      + `{"at":2,"command":{"set_wait":["too_hot",5]}}]}}`
  )
  script = (from_link(link) else panic("the link is sound")).script
  expect script.entries.map(entry => entry.at) == [2, 2, 9]
  expect [1, 2, 8, 9].map(second => script.setting_at(second, :too_hot).wait) == [4, 5, 5, 1]
}

test "a link's strike time is from 0:00 to 2:00" {
  strikes = [-1, 0, 120, 121].map(second => {
    link = codec.base64(`{"case":"blank","script":{},"strike":` + "{second}}")
    from_link(link).map(review => Int(review.strike))
  })

  expect strikes == [none, some(0), some(120), none]
}
