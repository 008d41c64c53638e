// A picture and its painting. They're one value, so that neither is saved or undone without the
// other.
import json { Json }
import ./painting { Painting }
import ./sample { sample_painting }

// `jpeg` is a small copy of the person's file, in base64.
pub type Source = sample | file(name: Text, jpeg: Text)

pub data Work { source: Source, painting: Painting }

pub Source is Json
pub Work is Json

pub fn Work.sample() -> Work { Work { source: :sample, painting: sample_painting() } }

pub fn Source.title(self) -> Text {
  match self {
    :sample => "The chapel by the lake"
    :file(name, _) => name
  }
}
