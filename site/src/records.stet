// The best score for each mineral, which is kept in the browser.
import json { Json }
import storage
import ./rules/crystal { Crystal }
import ./rules/minerals { Mineral }

// The keys are the minerals' names.
data Records { best: Map<Text, Size> = Map() }
Records is Json

live records = storage.slot("records", Records {})

pub fn best(mineral: Mineral) -> Size? { @records.value.best.get(mineral.name) }

// Keeps the score if it's the best yet, and returns whether it beat an earlier one.
pub fn submit(crystal: Crystal) -> Bool {
  proved require not crystal.recording.is_practice

  (mineral, score) = (crystal.slice.mineral, crystal.score())
  @records.change(saved => {
    earlier = saved.best.get(mineral.name)
    saved.best[mineral.name] = max(score, earlier else 0)
    earlier is some(best) and score > best
  })
}
