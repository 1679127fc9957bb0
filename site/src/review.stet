// One of the board's cases, with whatever the reviewers have made of its script.
import ./cases { Case, script_of }
import ./script { Script }

pub data Review { case: Case, script: Script }

pub fn Review.new(case: Case) -> Review { Review { case, script: script_of(case) } }

pub fn Review.is_changed(self) -> Bool { @script != script_of(@case) }
