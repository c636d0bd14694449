fn record() -> Text {
  record_of([
    OutputFile { name: "a.c", contents: "abc" },
    OutputFile { name: "b.c", contents: "" },
  ]).contents
}

test "a record accounts for itself and its files" {
  evidence = Evidence(record())
  expect evidence.accounts_for(record_name, record())
  expect evidence.accounts_for("a.c", "abc") and evidence.accounts_for("b.c", "")
}

test "it accounts for no other contents" (contents: List<u8>) {
  expect Evidence(record()).accounts_for("a.c", contents) == (contents == "abc".bytes)
}

test "a copy under another name is the user's" {
  expect not Evidence(record()).accounts_for(each("b.c", "a", "a.c.bak"), "abc")
}

test "a record that no run wrote accounts for nothing, not even itself" {
  text = each("", "mine", record().cut('\n').1 else "", record() + "my note\n")
  expect not Evidence(text).accounts_for(record_name, text)
  expect not Evidence(text).accounts_for("a.c", "abc")
}
