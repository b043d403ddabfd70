// What a finished round leaves behind.
import ./patches { Patch, costliest_patches }
import ./recording { Recording }
import ./slice { Slice }

pub type Crystal {
  pub readonly recording: Recording,
  pub readonly slice: Slice,
  pub readonly patches: List<Patch>,
}

pub fn Crystal.new(take recording: Recording) -> Crystal {
  claim identical(result.recording, recording)
  claim result.slice.atoms == recording.chamber.field.atoms

  slice = Slice(recording.chamber)
  Crystal { patches: costliest_patches(slice, recording.chamber.settlings), slice, recording }
}

pub fn Crystal.score(self) -> Size { @slice.survey.score() }
