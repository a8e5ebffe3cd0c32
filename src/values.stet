// The one spelling of each MX and SRV value, which is how it's compared, sent and printed.
import ./records { Name }

pub fn parse_number(text: Str) -> u16? { u16.of(try text.parse_digits(10)) }

// An empty `host` is the root, which stands for none.
pub fn spell_service(numbers: [u16], host: Name) -> Text {
  "{numbers.map(number => "{number}").join(" ")} {if host.is_empty() { "." } else { host[..] }}"
}

// Reads a provider's value, which should be this many numbers and then a host.
pub fn read_service(value: Str, count: Size) -> Text? {
  words = value.words().list()
  if words.size != count + 1 { return none }

  var numbers = List<u16>()
  for word in words[..count] { numbers.push(try parse_number(word)) }
  spell_service(numbers, records.normal_name(words[count]))
}
