// What a finished round leaves behind.
import ./recording { Recording }
import ./slice { Slice }

pub type Crystal { pub readonly recording: Recording, pub readonly slice: Slice }

pub fn Crystal.new(take recording: Recording) -> Crystal {
  Crystal { slice: Slice(recording.chamber), recording }
}

pub fn Crystal.score(self) -> Size { @slice.survey.score() }
