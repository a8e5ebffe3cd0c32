test "an MX or SRV value has one spelling" {
  expect read_service(each("10 mail.z", "010  Mail.Z.", " 10\tMAIL.z "), 1) == "10 mail.z"
  expect read_service("0 65535 5060 Sip.z.", 3) == "0 65535 5060 sip.z"
  expect read_service("0 .", 1) == "0 ."
}

test "a value of the wrong shape can't be read" {
  expect read_service(each("", "mail.z", "10", "65536 mail.z", "-1 mail.z", "1 2 mail.z"), 1)
    is none
}
