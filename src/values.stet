// The one spelling of each MX, SRV and TXT value, which is how it's compared, sent and printed.
import scan
import ./names { Name, normal_name }

// From RFC 1035.
const max_string_bytes = 255

const quote_or_backslash = ascii_set("\"\\")

pub type BadText = unquoted | unclosed | bad_escape

pub fn parse_number(text: Str) -> u16? { u16.of(try text.parse_digits(10)) }

// An empty `host` is the root, which stands for none.
pub fn spell_service(numbers: [u16], host: Name) -> Text {
  "{numbers.map(number => "{number}").join(" ")} {if host.is_empty() { "." } else { host[..] }}"
}

// Reads a provider's value, which should be this many numbers and then a host.
pub fn read_service(value: Str, count: Size) -> Text? {
  words = value.words().list()
  if words.size != count + 1 { return none }

  var numbers = List<u16>()
  for word in words[..count] { numbers.push(try parse_number(word)) }
  spell_service(numbers, normal_name(words[count]))
}

// Joins the quoted strings that `written` begins with. Returns their text, and what follows them.
pub fn parse_text(written: Str) -> (Text, Str) {
  var scanner = scan.new(written), text = ""
  if not scanner.eat(`"`) { fail BadText.unquoted }

  loop {
    text.add(scanner.eat_until_one_of(quote_or_backslash))
    if scanner.eat(`\"`) {
      text.add(`"`)
    } else if scanner.eat(`\\`) {
      text.add(`\`)
    } else if scanner.eat(`"`) {
      if not scanner.eat_token(`"`) { return (text, written[scanner.offset()..].trim()) }
    } else {
      fail if scanner.is_at_end() { BadText.unclosed } else { BadText.bad_escape }
    }
  }
}

pub fn spell_text(text: Str) -> Text {
  var strings = List<Text>(), rest = text
  loop {
    string = rest.first_bytes(max_string_bytes)
    strings.push("\"{string.replace(`\`, `\\`).replace(`"`, `\"`)}\"")
    rest = rest[string.size..]
    if rest.is_empty() { return strings.join(" ") }
  }
}

// Reads a provider's value, which needn't be quoted.
pub fn read_text(value: Str) -> Text? {
  (text, rest) = parse_text(value) catch e {
    return if e is :unquoted { spell_text(value) } else { none }
  }

  if rest.is_empty() { spell_text(text) } else { none }
}
