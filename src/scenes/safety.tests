// No result of `apply` lands on an original, on another result, or on a file that it wasn't asked
// to replace.
import server/scenarios { read_file, read_file_bytes, run_command, write_file }
import /src/color { white }
import /src/main { files_on_disk, make_link, run_while_taking, stopped_with }
import ./shop { crop, either_mode, either_way, portrait, row_of, with_shop }

test "apply won't write over an original" with scenarios {
  with_shop(() => {
    out = each("in", "./in/", ".", "more/../in")
    expect run_command("apply batch.json in/asha.bmp -o {out} {either_mode()}")
      == stopped_with("in/asha.bmp is inside {out}, so choose another folder for the results")
    expect read_file_bytes("in/asha.bmp") == row_of(portrait)
  })
}

test "apply won't write over an original on a disk that ignores case" with scenarios {
  with_shop(() => {
    scenarios.main_host().edit_disk((edit disk) => { disk.ignores_case = true })
    expect run_command("apply batch.json in/asha.bmp -o IN {either_mode()}")
      == stopped_with("in/asha.bmp is inside IN, so choose another folder for the results")
    expect read_file_bytes("in/asha.bmp") == row_of(portrait)
  })
}

test "apply won't write over another day's original that has the same name" with scenarios {
  with_shop(() => {
    write_file("yesterday/ravi.bmp", row_of([white, white, [96, 65, 52]]))
    before = files_on_disk()
    (option, hint) = each(("", " (even --replace won't replace it)"), ("--replace", ""))
    expect run_command("apply batch.json in/asha.bmp in/ravi.bmp -o yesterday {option}")
      == stopped_with(
        "yesterday/ravi.bmp isn't an earlier result, so move it or choose another folder{hint}"
      )
    expect files_on_disk() == before
  })
}

test "apply won't write over an original that was put where a result used to be" with scenarios {
  with_shop(() => {
    expect run_command("apply batch.json in/ravi.bmp -o print").exit_code == 0
    write_file(each("print/ravi.bmp", "print/marked/ravi.bmp"), crop(1))
    before = files_on_disk()
    expect run_command("apply batch.json in/ravi.bmp -o print")
      == stopped_with("print/ravi.bmp already exists, so choose another folder or use --replace")
    expect files_on_disk() == before
  })
}

test "wherever its results go, apply changes no file that it didn't write" with scenarios {
  with_shop(() => {
    // The picture may have the name of a portrait, of the readings or of the profile.
    name = each("0001.bmp", "readings.csv", "batch.json")
    write_file("readings.csv", "an hour's work")
    for day, folder in ["monday", "tuesday"] { write_file("{folder}/{name}", crop(day)) }

    mine = files_on_disk()
    for option in [either_mode(), "--replace"] {
      out = each(".", "monday", "tuesday", "print")
      result = run_command("apply batch.json monday/{name} -o {out} {option}")
      expect mine.all((path, bytes) => read_file_bytes(path) == bytes)
      expect result.exit_code == if out == "print" { 0 } else { 2 }
    }
  })
}

test "a picture that couldn't be checked isn't corrected, even if it can be read later"
    with scenarios {
  with_shop(() => {
    // This path leads nowhere until apply makes print/marked, and then into the output folder.
    write_file("print/mira.bmp", row_of(portrait))
    before = files_on_disk()
    expect run_command(
      "apply batch.json print/marked/../mira.bmp -o print {either_mode()}"
    ).exit_code == 2
    expect files_on_disk() == before
  })
}

test "if any result's name is taken, apply names that file and writes nothing" with scenarios {
  with_shop(() => {
    names = ["print/asha.bmp", "print/marked/asha.bmp", "print/ravi.bmp", "print/marked/ravi.bmp"]
    var taken = List<Text>()
    for name in names {
      if each(false, true) { taken.push(name) }
    }

    contents = each(crop(1), concat(["an hour's work"]), [])
    for name in taken { write_file(name, contents) }
    ravi = either_way("in/ravi.bmp")

    before = files_on_disk()
    result = run_command("apply batch.json in/asha.bmp {ravi} -o print")
    if taken.first() is some(name) {
      expect result.exit_code == 2 and result.stdout == ""
      expect files_on_disk() == before
      expect result.stderr.starts_with("printfix: {name} ") and result.stderr.contains("--replace")
    } else {
      expect result.exit_code == 0
    }
  })
}

test "apply keeps a file that takes a result's name while it runs" with scenarios {
  with_shop(() => {
    original = either_way("in/asha.bmp")
    name = each("print/asha.bmp", "print/marked/asha.bmp")
    result = run_while_taking(name, "apply batch.json {original} -o print", max_operations: 100)
      else return
    expect read_file(name) == "an hour's work" and result.exit_code == 2
  })
}

test "apply won't let one customer's picture replace another's" with scenarios {
  with_shop(() => {
    expect run_command("apply batch.json in/asha.bmp more/Asha.bmp -o print {either_mode()}")
      == stopped_with("two of the pictures are named Asha.bmp")
    expect read_file_bytes("print/asha.bmp") is none
  })
}

test "no link lets a marked copy land on an original, or on a picture to print" with scenarios {
  with_shop(() => {
    (target, picture): (Path, Str) = each(
      ("../in", "print/marked/asha.bmp"),
      ("../in", "in/asha.bmp"),
      ("../more", "in/asha.bmp ."),
      (".", "in/asha.bmp"),
      ("../print", "in/asha.bmp"),
    )

    make_link(target, "print", "marked")
    before = files_on_disk()
    expect run_command("apply batch.json {picture} -o print {either_mode()}")
      == stopped_with("print/marked has to be a folder of its own, and not a link")
    expect files_on_disk() == before
  })
}

test "a link at a result's name is never followed" with scenarios {
  with_shop(() => {
    write_file("print/marked/ravi.bmp", "a marked copy")
    write_file("print/ravi.bmp", "a picture to print")
    (target, folder): (Path, Path) = each(
      ("../ravi.bmp", "print/marked"),
      ("../asha.bmp", "print/marked"),
      ("../../in/ravi.bmp", "print/marked"),
      ("marked/ravi.bmp", "print"),
      ("marked/asha.bmp", "print"),
      ("../in/ravi.bmp", "print"),
    )

    make_link(target, folder, "asha.bmp")
    before = files_on_disk()
    result = run_command("apply batch.json in/asha.bmp -o print {either_mode()}")
    expect result.exit_code == 2 and result.stdout == ""
    expect before.all((path, bytes) => read_file_bytes(path) == bytes)
  })
}
