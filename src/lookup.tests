fn meant(name: FileName, files: [FileName]) -> Text {
  match resolve_among(name, files) else return "nothing" {
    :file(file) => file
    :refused(why) => why
  }
}

test "a name matches whole parts at the end of a path, in any case of A to Z" {
  for name in ["dates.py", "app/dates.py", "APP/Dates.PY", "SRC/app/dates.py"] {
    expect meant(name, ["src/app/dates.py"]) == "src/app/dates.py"
  }

  for name in ["tes.py", "src/dates.py", "pp/dates.py", "app", "dates", "p/src/app/dates.py"] {
    expect meant(name, ["src/app/dates.py"]) == "nothing"
  }

  expect meant("CAFé", ["a/café", "b/cafÉ"]) == "a/café"
  expect meant("x", ["é"]) == "nothing"
}

test "if a name matches any whole path, only those count" {
  expect meant("readme.md", ["docs/readme.md", "README.md"]) == "README.md"
  expect meant("A/x", ["b/A/x", "a/x"]) == "a/x"
  expect meant("MAKEFILE", ["lib/makefile", "makefile", "Makefile"])
    == "MAKEFILE could be Makefile or makefile"
}

test "of several matches, the first two in byte order are named, and the rest are counted" {
  expect meant("x", ["b/x", "a/X"]) == "x could be a/X or b/x"
  expect meant("x", ["a/x", "a.b/x", "C/x"]) == "x could be C/x or a.b/x or 1 more"

  // This folder's name isn't UTF-8. Its byte comes before those of é, though its spelling doesn't.
  odd = system.decode_file_name([0x80])
  expect meant("x", ["é/x", "{odd}/x"]) == "x could be {odd}/x or é/x"
}
