// What the lists of departments and categories have in common.
import calls
import fields
import unicode
import ./state { Name, NameTable }

pub data Named { key id: Text, name: Name }

pub Named is fields.Fields

pub fn in_order(rows: [(Text, Name)]) -> List<Named> {
  rows.map(((id, name)) => Named { id, name }).sorted_by(it => unicode.name_key(it.name))
}

// Saves a name under `id`, unless another row's reads the same.
pub fn save(edit names: NameTable, id: Str, name: Name) {
  reading = as_read(name)
  for (other_id, other) in names.all().to_list() {
    if other_id != id and as_read(other) == reading {
      fail calls.invalid("“{other}” is already on the list.", field: "name")
    }
  }

  names.put(id, name)
}

// Returns the name without its case, its extra spaces or any character that can't be seen.
fn as_read(name: Str) -> Text {
  var visible = ""
  for c in unicode.name_key(name).chars {
    if not unicode.is_default_ignorable(c) { visible.push_char(c) }
  }

  unicode.words(visible).join(" ")
}
