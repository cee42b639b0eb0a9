// What the lists of departments and categories have in common.
import calls
import fields
import unicode
import ./state { Name, NameTable }

pub data Named { key id: Text, name: Name }

pub Named is fields.Fields

pub fn in_order(rows: [(Text, Name)]) -> List<Named> {
  rows.map(((id, name)) => Named { id, name }).sorted_by(it => unicode.name_key(it.name))
}

// Saves a name under `id`, unless another row has it.
pub fn save(edit names: NameTable, id: Str, name: Name) {
  if names.find(it => it.name, unicode.name_key(name)) is some((other_id, other))
      and other_id != id {
    fail calls.invalid("“{other}” is already on the list.", field: "name")
  }

  names.put(id, name)
}
