fn entries_of(lines: Str) -> Entries { parse("zone example.com\n{lines}").entries }

fn mistake_in(lines: Str) -> Mistake? {
  _ = entries_of(lines) catch e { return e.mistake }
  none
}

test "records are grouped by name and type, with one spelling of each" {
  file = parse("""
    # The shop
    zone Example.COM.

    web               300 A     192.0.2.2
    WEB.example.com.  300 a     192.0.2.1  # the spare
    web               60  AAAA  2001:DB8:0::1
    www               0   CNAME Web
    *.shop            30  CNAME cdn.example.net.
    home              30  CNAME @
    """)
  expect file.origin == "example.com"
  expect file.entries == Map.of_pairs([
    (
      "web.example.com",
      Entry {
        a: Answer { ttl: 300, values: ["192.0.2.1", "192.0.2.2"] },
        aaaa: Answer { ttl: 60, values: ["2001:db8::1"] },
      },
    ),
    ("www.example.com", Entry { cname: Answer { ttl: 0, values: ["web.example.com"] } }),
    ("*.shop.example.com", Entry { cname: Answer { ttl: 30, values: ["cdn.example.net"] } }),
    ("home.example.com", Entry { cname: Answer { ttl: 30, values: ["example.com"] } }),
  ])
}

test "a host is written like an alias's target, or as a dot" {
  expect entries_of("@ 9 MX 5 Mail\n@ 9 mx 10 mx.example.net.\n@ 9 MX 65535 @\n@ 1 SRV 0 05 0 .")
    == Map.of_pairs([
      (
        "example.com",
        Entry {
          mx: Answer {
            ttl: 9,
            values: ["10 mx.example.net", "5 mail.example.com", "65535 example.com"],
          },
          srv: Answer { ttl: 1, values: ["0 5 0 ."] },
        },
      ),
    ])
}

test "a text keeps its case, its spaces and its #" {
  line = each(`@ 6 TXT "Say \"hi\"  #1; \\" # a "comment"`, `@ 6 txt "Say " "\"hi\"  #1""; \\"#`)
  expect entries_of(line)["example.com"].texts() == [`"Say \"hi\"  #1; \\"`]
  expect entries_of(`@ 6 TXT ""`)["example.com"].texts() == [`""`]
}

test "each mistake in a text is refused" {
  expect mistake_in("a 60 TXT {each("hello", `"a" b`, `b"a"`)}") == :unquoted_text
  expect mistake_in("a 60 TXT {each(`"open`, `"a" "# b`, `"a\"`)}") == :unclosed_text
  expect mistake_in(`a 60 TXT "x\n"`) == :bad_escape
  expect mistake_in("a 60 TXT \"{each("\t", "é", "\u{7f}")}\"") == :unprintable
  expect mistake_in(`a 60 TXT # "x"`) == :bad_shape
  expect mistake_in("a 60 TXT \"ab\"\na 60 TXT \"a\" \"b\"") == :repeated
  expect mistake_in("a 60 TXT \"a\"\na 61 TXT \"b\"") == :mixed_ttl
}

test "a file from Windows is read too" {
  expect parse("\u{feff}zone example.com\r\n@\t1\tA\t192.0.2.1\r\n").entries.has("example.com")
}

fn line_refused_in(text: Str) -> Int? {
  _ = parse(text) catch e { return e.line_number }
  none
}

// What some editor or other shows as the end of a line.
table Break           | text: Str  | is_accepted: Bool {
  line_feed           | "\n"       | true
  crlf                | "\r\n"     | true
  carriage_return     | "\r"       | false
  doubled_return      | "\r\r\n"   | false
  next_line           | "\u{85}"   | false
  line_separator      | "\u{2028}" | false
  paragraph_separator | "\u{2029}" | false
}

type Remark = Text
  where not it.chars.any(char => char is '\n' | '\r' | '\u{85}' | '\u{2028}' | '\u{2029}')

// The first line is the zone's. Each later one has a record or none, and any may have a comment.
test "a file has every record that an editor shows, or is refused at its first odd line break" (
  lines: List<(Bool, Remark?, Break)>,
) {
  var text = "", shown = List<Text>()
  for index, (has_record, remark, ending) in lines {
    if index == 0 {
      text.add("zone z")
    } else if has_record {
      text.add("n{index} 1 TXT \"#\"")
      shown.push("n{index}.z")
    }

    text.add(" {remark.map(words => "#{words}") else ""}{ending.text}")
  }

  if lines.find_where(line => not line.2.is_accepted) is some(index) {
    expect line_refused_in(text) == index + 1
  } else if not lines.is_empty() {
    expect parse(text).entries.keys() == shown
  }
}

test "an empty file is a mistake, and not a wish to delete everything" {
  expect parse(each("", "# nothing\n", "www 1 A 192.0.2.1")) fails BadLine { mistake: :no_zone, .. }
}

test "a mistake has its line number" {
  expect parse("\nzone example.com\n\nwww 1 A") fails BadLine {
    line_number: 4,
    mistake: :bad_shape,
  }

  expect parse("zone ../x") fails BadLine { line_number: 1, mistake: :bad_name }
}

test "each kind of mistake is refused" {
  expect mistake_in("a..b 1 A 192.0.2.1") == :bad_name
  expect mistake_in("a.* 1 A 192.0.2.1") == :bad_name
  expect mistake_in("www 1 CNAME *") == :bad_name
  expect mistake_in("www 1 CNAME .") == :bad_name
  expect mistake_in("www.example.com 1 A 192.0.2.1") == :missing_dot
  expect mistake_in("notexample.com. 1 A 192.0.2.1") == :outside_zone
  expect mistake_in("www -1 A 192.0.2.1") == :bad_ttl
  expect mistake_in("lab 60 NS ns.example.net.") == :bad_kind
  expect mistake_in("www 1 A 192.0.2.1 192.0.2.2") == :bad_shape
  expect mistake_in("a 60 MX mx.example.net.") == :bad_mx
  expect mistake_in("a 60 MX {each("65536", "-1", "+1", "x")} mx.example.net.") == :bad_number
  expect mistake_in("a 60 SRV 0 5 sip.example.net.") == :bad_srv
  expect mistake_in("a 60 MX 1 {each("*", "..", "a..b")}") == :bad_name
  expect mistake_in("a 60 MX 1 mail.example.com") == :missing_dot
  expect mistake_in("a 60 MX 1 mail\na 60 MX 01 Mail.example.com.") == :repeated
  expect mistake_in("www 1 A 2001:db8::1") == :bad_address
  expect mistake_in("www 1 AAAA 192.0.2.1") == :bad_address
  expect mistake_in("www 1 AAAA ::1\nwww 1 AAAA 0::1") == :repeated
  expect mistake_in("www 1 CNAME a\nwww 1 CNAME b") == :second_target
  expect mistake_in("www 1 A 192.0.2.1\nwww 2 A 192.0.2.2") == :mixed_ttl
}

test "the limits on a TTL, a label and a name" {
  expect mistake_in("www 2147483647 A 192.0.2.1") is none
  expect mistake_in("www 2147483648 A 192.0.2.1") == :bad_ttl

  label = "x".repeat(63)
  expect mistake_in("{label}x 1 A 192.0.2.1") == :bad_name
  expect mistake_in("{label}.{label}.{label}.{"x".repeat(49)} 1 A 192.0.2.1") is none
  expect mistake_in("{label}.{label}.{label}.{"x".repeat(50)} 1 A 192.0.2.1") == :bad_name
}

test "a damaged file is read or refused, and never panics" (position: u16, new_byte: u8?) {
  services = "g 4 MX 1 f\nh 5 SRV 0 1 2 .\ni 6 TXT {`"j\"#" "k" # l`}\n"
  var input = copy "zone a.b\n@ 1 A 192.0.2.1 # x\n*.c 2 CNAME d.e.\nf 3 AAAA ::1\n{services}".bytes
  index = Int(position) % input.size
  if new_byte is some(byte) { input[index] = byte } else { input.truncate(index) }
  file = parse(input.utf8_lossy()) catch _ { return }
  expect file.entries.all((name, _) => name.ends_with(file.origin))
}
