import ./wire_model { expected_verdict, spell }

// Returns the tag, and then the word that the datagram is refused with or else "OK".
fn verdict(datagram: [u8]) -> Text {
  _ = parse(datagram) catch refusal { return "{reply_tag(datagram)} {refusal.word}" }
  "{reply_tag(datagram)} OK"
}

test "the frame is checked in the spec's order" {
  expect verdict("a {"\t".repeat(1_199)}") == "a TOOLONG"
  expect verdict("{"a".repeat(1_200)}\n") == "* TOOLONG"
  expect verdict("a {"X".repeat(1_197)}\n") == "a UNKNOWN"
  expect verdict(each("", "\n")) == "* MISSING"
  expect verdict(each("\n\n", " ", " a ARM", "a-b ARM", "a\r\n", "é ARM", "* ARM")) == "* MALFORMED"
  expect verdict(each("a", "a\n")) == "a MISSING"
  expect verdict(each("a arm", "a ARMS 1", "a OK")) == "a UNKNOWN"
}

test "a stray space or byte is malformed, even if the verb is unknown" {
  expect verdict(each("a ", "a \n", "a  X", "a X ", "a X\r\n", "a X\n\n", "a X\t1", "a é"))
    == "a MALFORMED"
  expect verdict(['a', ' ', each(0, 31, 127, 255)]) == "a MALFORMED"
}

test "a tag has at most 16 letters or digits" {
  expect verdict("0123456789abcdeZ") == "0123456789abcdeZ MISSING"
  expect verdict("0123456789abcdefZ") == "* MALFORMED"
}

test "ARM's fields are read in order" {
  setup = Setup { event: 999, heat: 1, lanes: [0, 4, 9], min_time: 7_200_000 }
  expect parse("a ARM 999999 999 1 0,4,9 7200000\n") == :command(:arm(999_999, setup))
}

test "too few fields is reported ahead of a bad one" {
  expect verdict("a ARM x x x x") == "a MISSING"
  expect verdict("a ARM 1 1 1 1 1 1") == "a MALFORMED"
}

test "a number has no sign or leading zero, and is in range" {
  run = each("0", "01", "+1", "-1", "1.0", "1_0", "1e1", "1000000", "18446744073709551617")
  expect verdict("a ARM {run} 1 1 1 1") == "a MALFORMED"
}

test "each of ARM's fields has its own range" {
  values = each("0 1 1 1", "1000 1 1 1", "1 0 1 1", "1 1000 1 1", "1 1 1 0", "1 1 1 7200001")
  expect verdict("a ARM 1 {values}") == "a MALFORMED"
}

test "lanes are strictly ascending" {
  lanes = each("2,1", "1,1", "1,", ",1", "1,,2", ",", "10", "00", "1;2")
  expect verdict("a ARM 1 1 1 {lanes} 1") == "a MALFORMED"
}

test "each verb has its number of fields" {
  expect verdict("a {each("START 1", "STOP 1", "FINAL 1", "VOID", "RESULT")}") == "a MISSING"
  expect verdict(
    "a {each("START 1 1 1", "STOP 1 1 1", "FINAL 1 1 1", "VOID 1 1", "STATUS 1", "RESULT 1 1")}"
  ) == "a MALFORMED"
}

test "a stamp has at most 15 digits" {
  expect verdict("a START 1 {each("0", "999999999999999")}") == "a OK"
  expect verdict("a STOP 1 {each("00", "1000000000000000")}") == "a MALFORMED"
}

test "a HIT has one or more readings" {
  expect verdict("a HIT 1") == "a MISSING"
  expect parse("a HIT 2 0:P:0 9:C:77") == :command(:hit(2, [
    Reading { lane: 0, source: :pad, stamp: 0 },
    Reading { lane: 9, source: :button_c, stamp: 77 },
  ]))
}

test "one bad reading makes the whole HIT malformed" {
  reading =
    each("1:p:5", "1:D:5", "1:PA:5", "1::5", "1:P", "1:P:", ":P:5", "1:P:5:", "10:P:5", "1:P:05")
  expect verdict("a HIT 1 1:P:4 {reading}") == "a MALFORMED"
}

test "a RULE has a version, a lane and a value" {
  expect parse("a RULE 1 999999999 9 7200000")
    == :command(:rule(1, 999_999_999, 9, :time(7_200_000)))
  expect verdict("a RULE 1 0 0") == "a MISSING"
  values = each("1000000000 0 DQ", "0 10 DQ", "0 0 dq", "0 0 0", "0 0 7200001", "0 0 DQ DQ")
  expect verdict("a RULE 1 {values}") == "a MALFORMED"
}

test "a request is read back as it was written" (request: Request) {
  datagram = "a {spell(request)}"
  expect verdict(datagram) == expected_verdict(datagram)
  if expected_verdict(datagram) == "a OK" { expect parse(datagram) == request }
}

// The verdict has to be the model's, and an accepted request has to say just what was sent.
fn check_against_model(datagram: [u8]) {
  shown = datagram.percent_encode()
  expect "{shown}: {verdict(datagram)}" == "{shown}: {expected_verdict(datagram)}"
  request = parse(datagram) catch _ { return }
  expect "{reply_tag(datagram)} {spell(request)}" == datagram.utf8_lossy().trim_suffix("\n")
}

// Every verb, with each field at both ends of its range.
const samples: List<Text> = [
  "a ARM 1 1 1 0 1",
  "a ARM 999999 999 999 1,5,9 7200000\n",
  "a START 1 0",
  "a STOP 999999 999999999999999",
  "a HIT 1 0:P:0 9:A:999999999999999 1:B:2 3:C:4\n",
  "a RULE 1 0 0 1",
  "a RULE 999999 999999999 9 7200000",
  "a RULE 1 2 3 DQ",
  "a RULE 1 2 3 DNS",
  "a RULE 1 2 3 DNF",
  "a RULE 1 2 3 AUTO",
  "a FINAL 1 0",
  "a FINAL 999999 999999999",
  "a VOID 1",
  "a RESULT 999999",
  "a HEATS 1 1",
  "a HEATS 999 9999",
  "a STANDINGS 1 1",
  "a STANDINGS 999 9999",
  "a CLOSE 1 0 1",
  "a CLOSE 999 999999999 999",
  "0123456789abcdeZ STATUS\n",
]

test "a request that's cut short, or has one byte dropped, added or changed, is judged by the spec" {
  sample = samples[each(0..samples.size)].bytes
  for at in 0..=sample.size {
    (head, tail) = (sample[..at], sample[at..])
    rest = tail.last_items(max(tail.size - 1, 0))
    check_against_model(head)
    check_against_model(concat([head, rest]))
    for byte in 0..=255 {
      check_against_model(concat([head, [u8(byte)], tail]))
      check_against_model(concat([head, [u8(byte)], rest]))
    }
  }
}
