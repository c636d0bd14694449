import ./helpers { latex_log }

fn record() -> Text {
  record_of([
    OutputFile { name: "a.c", contents: "abc" },
    OutputFile { name: "b.c", contents: "" },
  ]).contents
}

test "a record accounts for itself and its files" {
  evidence = Evidence(record(), "")
  expect evidence.accounts_for(record_name, record())
  expect evidence.accounts_for("a.c", "abc") and evidence.accounts_for("b.c", "")
}

test "it accounts for no other contents" (contents: List<u8>) {
  expect Evidence(record(), "").accounts_for("a.c", contents) == (contents == "abc".bytes)
}

test "a copy under another name is the user's" {
  expect not Evidence(record(), "").accounts_for(each("b.c", "a", "a.c.bak"), "abc")
}

test "a record that no run wrote accounts for nothing, not even itself" {
  text = each("", "mine", record().cut('\n').1 else "", record() + "my note\n")
  expect not Evidence(text, "").accounts_for(record_name, text)
  expect not Evidence(text, "").accounts_for("a.c", "abc")
}

test "LaTeX's log accounts for what it made" {
  log = each(
    latex_log,
    latex_log.replace("\n", "\r\n"),
    latex_log.replace("pdfTeX", "LuaHBTeX"),
    latex_log.replace("8 bytes", "8 by\ntes"),
  )
  evidence = Evidence(record(), log)
  expect evidence.accounts_for("appendix.log", log)
  expect evidence.accounts_for("appendix.aux", "\\relax \n")
  expect evidence.accounts_for("appendix.pdf", "%PDF-old")
}

test "it doesn't account for other files with those names" {
  evidence = Evidence(record(), latex_log)
  expect not evidence.accounts_for(each(Typeset.all).file_name, each("", "my notes"))
  expect not evidence.accounts_for("appendix.pdf", each("%PDF-old, with my remarks", "%PDF-"))
}

test "a log counts only if it's LaTeX's, for the appendix, and in a run's folder" {
  (record_text, log) = each(
    (Text(""), Text(latex_log)),
    (record(), Text("")),
    (record(), "My notes\n{latex_log}"),
    (record(), latex_log.replace("**appendix", "**paper")),
  )
  evidence = Evidence(record_text, log)
  expect not evidence.accounts_for("appendix.log", log)
  expect not evidence.accounts_for("appendix.aux", "\\relax \n")
  expect not evidence.accounts_for("appendix.pdf", "%PDF-old")
}
