// Which moments of a round deserve a sound.
import ./rules/survey { Survey }

pub type Cue = mended | skimmed | boiled | finished

// What happened between two surveys. Bad news comes first.
pub fn cue_between(before: Survey, after: Survey, is_heating: Bool) -> Cue? {
  if after.boiled > before.boiled { return :boiled }
  if after.skimmed > before.skimmed { return :skimmed }
  if is_heating and blemishes(after) < blemishes(before) { :mended } else { none }
}

fn blemishes(survey: Survey) -> Int { survey.flaws.holes.size + survey.flaws.mismatches.size }
