// Records that earlier versions saved, byte for byte.
import codec
import io
import server/scenarios { read_file, run_command, write_file }
import ./helpers { file_of, files, say, start_listening, with_folder }

with scenarios

fn write_record(name: Str, hex: Str) {
  io.make_private_folders("w/.dictate")
  write_file("w/.dictate/{name}", codec.from_hex(hex) else panic("it's hex"))
}

test "a journal from before hunks were saved is still undone around their change" {
  // That version saved this for "partial open a then delete line 1".
  saved = "844e85b5c7abed04ef83f53b737ff6df40e00001a1054b0f311759223f89a9fd82e437ed820046320a330a34"
    + "0ae048310a320a330a340a48310a320a330a340a416158196f70656e2061207468656e2064656c657465206c"
    + "696e652031"
  with_folder(() => {
    write_record("journal", saved)
    write_file("w/.dictate/slots/0", file_of("1234"))
    write_file("w/a", file_of("23A"))
    expect run_command("recover w").exit_code == 0
    expect files() == "123A xy"
  })
}

test "a journal that doesn't say which lines were moved still loses none" {
  // That version saved this for "partial open a then move line 1 to the end".
  saved = "844e85b5c7abed04ef83f53b737ff6df40e00001a1064b0f7f0f311759223f89a9fd847f0fe437dc72ed82"
    + "a203ad42c35d2cc00042310a40064042310a00837c0c8a3e354119a401000048320a330a340a310a60e048"
    + "310a320a330a340a48310a320a330a340a416158226f70656e2061207468656e206d6f7665206c696e6520"
    + "3120746f2074686520656e64"
  (theirs, expected) = each(("T341", "T341 xy"), ("234T", "1234T xy"), ("2T41", "12T4 xy"))
  with_folder(() => {
    write_record("journal", saved)
    write_file("w/.dictate/slots/0", file_of("1234"))
    write_file("w/a", file_of(theirs))
    expect run_command("recover w").exit_code == 0
    expect files() == expected
  })
}

test "older records, whose hunks take in the line beside an edit, are undone as narrowly" {
  // That version saved these for "final open a then delete line 5", and then for
  // "partial insert at the top x then insert at the end y".
  journal = "854e85b5c762cbabed04ef84f53b737f019df6df58196f70656e2061207468656e2064656c657465206c"
    + "696e6520354161829f3e82a660a103f42d766b5fc90101581b226f70656e2061207468656e2064656c65"
    + "7465206c696e65203522010281777e60a1074b0f7f0f311759223f89aecba9fd847f0fe437dc72ed82a2"
    + "04ad42c35d2cc091ee0045efbbbf310a47efbbbf780a310a83411efaa695db606183b4166c4a45dd00c0"
    + "2f7200600b413443340a7983411efaa695db606183b4166c4a45dd01c02f72016001837c0c8a3e354119"
    + "a40100004eefbbbf780a310a320a330a340a7960e04aefbbbf310a320a330a344aefbbbf310a320a330a"
    + "34821a98f6c960e04161582c696e736572742061742074686520746f702078207468656e20696e736572"
    + "742061742074686520656e642079"
  step = "82777e25d6624161827f0fed82a104ad42c35d2cc091ee0943340a35413483411efaa695db6060604aef"
    + "bbbf310a320a330a34a104610ab815ea8d45e483fc01369aa9fd0000416183fc01369aa9fd0000416100"
    + "01707d8b5d"
  with_folder(() => {
    write_record("journal", journal)
    write_record("steps/1-1", step)
    write_file("w/.dictate/slots/1", "\u{feff}1\n2\n3\n4")
    write_file("w/a", "\u{feff}x\nT\n2\nU\n4\ny")
    listener = start_listening()
    expect read_file("w/a") == "\u{feff}T\n2\nU\n4"
    _ = say(listener, "final scratch that")
    expect read_file("w/a") == "\u{feff}T\n2\nU\n4\n5"
  })
}

test "an older step that left nothing but a mark, which was its last line, is scratched" {
  step = "82777e25d6624161827f0fed82a104ad42c35d2cc091ee0042310a4083411efaa695db60606043efbbbf"
    + "60f38e7a17"
  with_folder(() => {
    write_file("w/a", "1\n\u{feff}")
    listener = start_listening()
    _ = say(listener, "final open a then delete line 1")
    write_record("steps/1-1", step)
    _ = say(listener, "final scratch that then delete line 2")
    expect read_file("w/a") == "1"
  })
}
