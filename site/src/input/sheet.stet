// The fancier's race sheet, as he typed it. Any of its fields may be blank.
import json { Json }

pub data Sheet { release: Text = "" }
pub Sheet is Json
