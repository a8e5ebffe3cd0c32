test "an MX or SRV value has one spelling" {
  expect read_service(each("10 mail.z", "010  Mail.Z.", " 10\tMAIL.z "), 1) == "10 mail.z"
  expect read_service("0 65535 5060 Sip.z.", 3) == "0 65535 5060 sip.z"
  expect read_service("0 .", 1) == "0 ."
}

test "a value of the wrong shape can't be read" {
  expect read_service(each("", "mail.z", "10", "65536 mail.z", "-1 mail.z", "1 2 mail.z"), 1)
    is none
}

test "a text has one spelling, wherever it's split and whether or not it's quoted" {
  expect read_text(each(`"a B"`, `"a" " B"`, `"a """ "B" `, `a B`)) == `"a B"`
  expect read_text(each(`"say \"hi\" \\"`, `say "hi" \`)) == `"say \"hi\" \\"`
  expect read_text(each("", `""`, `"" ""`)) == `""`
  expect read_text(each(`"open`, `"a\`, `"a\065"`, `"a" b`)) is none
}

test "a value that doesn't begin with a quote is its own text, whatever follows" (
  front: Text,
  rest: Text,
) {
  value = "{front}{each("", " ")}{spell_text(rest)}"
  if not value.starts_with(`"`) { expect read_text(value) == spell_text(value) }
}

test "a string has 255 bytes of text, however many of them are escaped" {
  expect spell_text("a".repeat(255)) == "\"{"a".repeat(255)}\""
  expect spell_text("a".repeat(400)) == "\"{"a".repeat(255)}\" \"{"a".repeat(145)}\""
  expect spell_text(`"`.repeat(256)) == "\"{`\"`.repeat(255)}\" {`"\""`}"
}

test "any text is read back as it was spelled" (part: Text, copies: u8) {
  text = part.repeat(Int(copies))
  spelled = spell_text(text)
  expect parse_text(spelled) == (text, "")
  expect read_text(spelled) == spelled
}
