// Someone's work on every slice, and how it's read back from the text that the browser keeps.
import json { Json }
import ../rock/minerals { Mineral }
import ./labels { Labels }

pub data Survey { labels: Labels = Map(), order: List<Mineral> = [], title: Text = "" }
pub Survey is Json

pub data Surveys { by_slice: Map<Int, Survey> = Map(), author: Text = "" }
pub Surveys is Json

pub fn Surveys.from_saved(text: Str) -> Surveys { json.try_decode<Surveys>(text) else Surveys {} }
