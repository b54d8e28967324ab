// Who the baby is. None of this changes how it learns.
import json { Json }
import unicode

pub const usual_name = "Pip"

pub table Skin | label: Str | color: Literal {
  fair         | "Fair"     | "#fbdcc6"
  light        | "Light"    | "#f3c6a0"
  tan          | "Tan"      | "#dba677"
  brown        | "Brown"    | "#b57a50"
  deep         | "Deep"     | "#8a5636"
}

pub data Profile { typed_name: Text = "", skin: Skin = :tan }
pub Profile is Json

pub fn Profile.name(self) -> Str {
  name = unicode.trim(@typed_name)
  if name.is_blank() { usual_name } else { name }
}

expect Profile { typed_name: "\u{3000}Ada\u{a0}" }.name() == "Ada"
