// Reads the FIELD=VALUE arguments of `set`, as a new value for each field's position.
//
// A field's name may have an equals sign in it, so there are two ways to find where it ends:
// - A number or a date has none, so the name is all that comes before the last one.
// - A text may have some too, so the name is the longest of the file's own that fits.
import system
import ./header { Field }
import ./texts

pub data BadChange { message: Text }

// A change that has been split after its field's name.
type Split = known(field: Size, value: List<u8>) | unknown(name: Text)

pub fn is_well_formed(change: Str) -> Bool { change.has('=') }

pub fn parse(changes: [Text], fields: [Field]) -> Map<Size, Int?> {
  parse_with(changes, fields, split_at_last_equals, read_number)
}

pub fn parse_keeping_text(changes: [Text], fields: [Field]) -> Map<Size, List<u8>> {
  parse_with(changes, fields, split_after_longest_name, read_text)
}

fn parse_with<V: Owned>(
  changes: [Text],
  fields: [Field],
  split: fn(Str, [Field]) -> Split,
  read_value: fn(Field, [u8]) -> V fails BadChange,
) -> Map<Size, V> {
  var parsed = Map<Size, V>()
  for change in changes {
    if not is_well_formed(change) {
      fail BadChange { message: "expected FIELD=VALUE, but found \"{change}\"" }
    }

    match split(change, fields) {
      :unknown(name) => fail BadChange { message: "there's no field named \"{name}\"" }
      :known(field, value) => {
        if parsed.has(field) {
          fail BadChange { message: "{fields[field].name} is given twice" }
        }

        parsed[field] = read_value(fields[field], value)
      }
    }
  }

  parsed
}

// An argument comes with escapes for any bytes that aren't UTF-8, and for the private-use
// characters that those escapes use. They aren't undone here, so a name with such a character isn't
// found.
fn split_at_last_equals(change: Str, fields: [Field]) -> Split {
  (name, some(value)) = change.cut_last('=') else panic("the change is well formed")
  field = fields.find_where(each => each.name == name) else return :unknown(name)
  :known(field, copy value.bytes)
}

// This does undo the escapes. If no name fits, the one that's reported ends at the first `=`.
fn split_after_longest_name(change: Str, fields: [Field]) -> Split {
  typed = system.raw_name_bytes(change)
  field = List<Size>
      .filled_by(fields.size, index => index)
      .filter(index => typed.starts_with("{fields[index].name}="))
      .max_by(index => fields[index].name.size)
    else return :unknown(change.cut('=').0)

  :known(field, copy typed[fields[field].name.size + 1..])
}

fn read_number(field: Field, value: [u8]) -> Int? {
  if value.is_empty() { return none }
  field.notation.read(value) catch reason {
    fail BadChange { message: "{field.name}: \"{value.utf8_lossy()}\" {reason.message}" }
  }
}

fn read_text(field: Field, value: [u8]) -> List<u8> {
  texts.check(value) catch flaw { fail BadChange { message: "{field.name}: {flaw.message}" } }
  copy value
}
