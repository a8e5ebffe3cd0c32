// Reads the team's file: a line `zone NAME`, and then a line `NAME TTL TYPE VALUE` for each record.
import ./names { Name, is_within, normal_name, without_wildcard }
import ./records { Answer, Entries, Entry, Kind, Ttl }
import ./values

// These limits are from RFC 1035.
const max_name_bytes = 253
const max_label_bytes = 63

pub data ZoneFile { origin: Name, entries: Entries }
pub data BadLine { line_number: Int, mistake: Mistake }

pub table Mistake | message: Str {
  no_zone         | "the file has to begin with `zone NAME`"
  carriage_return | "a carriage return (U+000D) needs a line feed straight after it"
  next_line       | "a next-line character (U+0085) can't be in the file"
  line_separator  | "a line separator (U+2028) can't be in the file"
  paragraph_break | "a paragraph separator (U+2029) can't be in the file"
  bad_shape       | "expected NAME TTL TYPE VALUE"
  bad_name        | "that isn't a valid DNS name"
  missing_dot     | "a name that ends with the zone's own needs a final dot"
  outside_zone    | "the name is outside the zone"
  bad_ttl         | "the TTL has to be a number of seconds from 0 to 2147483647"
  bad_kind        | "the type has to be A, AAAA, CNAME, MX, SRV or TXT"
  bad_address     | "that isn't an address of this type"
  bad_mx          | "an MX value has to be PRIORITY HOST"
  bad_srv         | "an SRV value has to be PRIORITY WEIGHT PORT HOST"
  bad_number      | "a priority, weight or port has to be a number from 0 to 65535"
  unquoted_text   | "a TXT value has to be in double quotes"
  unclosed_text   | "a string has no closing quote"
  bad_escape      | `the only escapes are \" and \\`
  unprintable     | "a text can only have printable ASCII characters"
  repeated        | "this record is already listed"
  second_target   | "an alias can have only one target"
  mixed_ttl       | "records of one name and type need the same TTL"
}

pub fn parse(text: Str) -> ZoneFile {
  var file: ZoneFile? = none
  for index, line in text.trim_prefix("\u{feff}").lines() {
    {
      check_line_breaks(line)
      words = line.cut('#').0.words().list()
      if words.is_empty() { continue }
      if edit file is some(begun) { begun.add(words, line) } else { file = begin(words) }
    } catch mistake {
      fail BadLine { line_number: index + 1, mistake }
    }
  }

  file else fail BadLine { line_number: 1, mistake: :no_zone }
}

// An editor may show any of these as the end of a line, when to us a comment would run on past it.
fn check_line_breaks(line: Str) {
  for char in line.chars {
    match char {
      '\r' => fail Mistake.carriage_return
      '\u{85}' => fail Mistake.next_line
      '\u{2028}' => fail Mistake.line_separator
      '\u{2029}' => fail Mistake.paragraph_break
      else => {}
    }
  }
}

fn begin(words: [Str]) -> ZoneFile {
  ["zone", written] = words else fail Mistake.no_zone
  origin = normal_name(written)
  if not is_valid_name(origin) { fail Mistake.bad_name }
  ZoneFile { origin, entries: Map() }
}

// `words` stop at the line's first #, which in a text may not begin a comment.
fn ZoneFile.add(edit self, words: [Str], line: Str) {
  [written_name, written_ttl, label, _, ..] = words else fail Mistake.bad_shape
  if words.size > 4 and Kind.from_label(label) is not some(:mx | :srv | :txt) {
    fail Mistake.bad_shape
  }

  name = @owner_name(written_name)
  ttl = parse_ttl(written_ttl) else fail Mistake.bad_ttl
  kind = Kind.from_label(label) else fail Mistake.bad_kind
  value = match kind {
    :a | :aaaa => kind.normal_value(words[3]) else fail Mistake.bad_address
    :cname => @target_name(words[3])
    :mx | :srv => @service_value(kind, words[3..])
    :txt => text_value(line.words_n(4)[3])
  }

  edit entry = @entries.get_or_insert(name, Entry {})
  var listed: List<Text> = [value]
  if entry.get(kind) is some(earlier) {
    if earlier.values.has(value) { fail Mistake.repeated }
    if kind is :cname { fail Mistake.second_target }
    if earlier.ttl != ttl { fail Mistake.mixed_ttl }
    listed.extend(earlier.values)
  }

  entry.set(kind, Answer { ttl, values: listed.sorted() })
}

fn ZoneFile.service_value(self, kind: Kind, words: [Str]) -> Text {
  if words.size != kind.numbers + 1 {
    fail if kind is :mx { Mistake.bad_mx } else { Mistake.bad_srv }
  }

  var numbers = List<u16>()
  for word in words[..kind.numbers] {
    numbers.push(values.parse_number(word) else fail Mistake.bad_number)
  }

  host = words[kind.numbers]
  values.spell_service(numbers, if host == "." { "" } else { @target_name(host) })
}

fn text_value(written: Str) -> Text {
  (text, rest) = values.parse_text(written) catch e {
    fail match e {
      :unquoted => Mistake.unquoted_text
      :unclosed => Mistake.unclosed_text
      :bad_escape => Mistake.bad_escape
    }
  }

  if not rest.is_empty() and not rest.starts_with("#") { fail Mistake.unquoted_text }
  if not text.bytes.all(byte => byte is ' '..='~') { fail Mistake.unprintable }
  values.spell_text(text)
}

fn parse_ttl(text: Str) -> Ttl? { Ttl.of(try text.parse_digits(10)) }

// The full name for one that's written at the start of a record's line.
pub fn ZoneFile.owner_name(self, written: Str) -> Name {
  name = @full_name(written)
  if name.size > max_name_bytes or not is_valid_name(without_wildcard(name)) {
    fail Mistake.bad_name
  }

  if not is_within(name, @origin) { fail Mistake.outside_zone }
  name
}

fn ZoneFile.target_name(self, written: Str) -> Name {
  name = @full_name(written)
  if not is_valid_name(name) { fail Mistake.bad_name }
  name
}

// As in a BIND file, @ is the zone, and a name with no final dot is relative to it.
fn ZoneFile.full_name(self, written: Str) -> Name {
  if written == "@" { return @origin }

  name = normal_name(written)
  if written.ends_with(".") { return name }

  // Nobody means www.example.com.example.com.
  if is_within(name, @origin) { fail Mistake.missing_dot }
  "{name}.{@origin}"
}

fn is_valid_name(name: Str) -> Bool {
  name.size <= max_name_bytes and name.split('.').all(label => is_valid_label(label))
}

fn is_valid_label(label: Str) -> Bool {
  1 <= label.size <= max_label_bytes
    and label.bytes.all(byte => byte is 'a'..='z' | '0'..='9' | '-' | '_')
}
