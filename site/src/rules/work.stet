// A picture, its painting and its cards' own heights. They're one value, so that none is saved or
// undone without the others.
import json { Json }
import ./heights { OwnHeights }
import ./painting { Painting }
import ./sample { sample_painting }

// `jpeg` is a small copy of the person's file, in base64.
pub type Source = sample | file(name: Text, jpeg: Text)

pub data Work { source: Source, painting: Painting, heights: OwnHeights = OwnHeights {} }

pub Source is Json
pub Work is Json

pub fn Work.sample() -> Work { Work { source: :sample, painting: sample_painting() } }

// Whether it has any paint that the printer couldn't get back by opening the sample.
pub fn Work.has_own_paint(self) -> Bool {
  not @painting.is_blank() and (@source is not :sample or @painting != sample_painting())
}

pub fn Source.title(self) -> Text {
  match self {
    :sample => "The chapel by the lake"
    :file(name, _) => name
  }
}
