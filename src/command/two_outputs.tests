// The picture and the map are two files, and each is saved whole or not at all.
import file_details
import server/scenarios {
  check_all_or_nothing, check_concurrent, main_host, read_file_bytes, run_command, write_file,
}
import /src/main { expect_refusal, flat, our_ppm, refusal, with_shots }

test "the map can't replace the picture" with scenarios {
  with_shots(() => {
    expect run_command("dark.ppm bright.ppm -o out.ppm -m ./out.ppm")
      == refusal(2, "the picture and its map need separate files")
  })
}

// The ways that another name can lead to out.ppm.
type Alias = link | link_to_link | linked_folder | capitals

fn make_alias(alias: Alias) -> Str {
  match alias {
    :link => {
      file_details.make_symlink("out.ppm", "other.ppm")
      "other.ppm"
    }
    :link_to_link => {
      file_details.make_symlink("out.ppm", "between.ppm")
      file_details.make_symlink("between.ppm", "other.ppm")
      "other.ppm"
    }
    :linked_folder => {
      file_details.make_symlink(".", "again")
      "again/out.ppm"
    }
    :capitals => {
      main_host().edit_disk(disk => { disk.ignores_case = true })
      "OUT.ppm"
    }
  }
}

test "two names for one output are refused, and an earlier picture is kept" with scenarios {
  (alias, is_map, was_there) = (each(Alias.all), each(true, false), each(false, true))
  with_shots(() => {
    other = make_alias(alias)
    if was_there { write_file("out.ppm", our_ppm(flat(9))) }
    outputs = if is_map { "-o out.ppm -m {other}" } else { "-o {other} -m out.ppm" }
    expect run_command("dark.ppm bright.ppm {outputs}")
      == refusal(2, "the picture and its map need separate files")
    if was_there { expect read_file_bytes("out.ppm") == our_ppm(flat(9)) }
  })
}

test "an output that can't be written is reported" with scenarios {
  with_shots(() => {
    expect run_command("dark.ppm bright.ppm -o gone/out.ppm -m map.ppm")
      == refusal(3, "gone/out.ppm: no such file or folder")
    expect read_file_bytes("map.ppm") is not none
  })
}

test "without a map, such a run writes nothing" with scenarios {
  with_shots(() => {
    why = "gone/room.ppm: no such file or folder"
    expect_refusal("dark.ppm bright.ppm --out gone/room.ppm", 3, why)
  })
}

test "the picture isn't replaced unless its map has been" with scenarios {
  with_shots(() => {
    write_file("out.ppm", our_ppm(flat(9)))
    expect run_command("dark.ppm bright.ppm -o out.ppm -m gone/map.ppm")
      == refusal(3, "gone/map.ppm: no such file or folder")
    expect read_file_bytes("out.ppm") == our_ppm(flat(9))
  })
}

test "whatever fails, each output is the old one or the new one" with scenarios {
  other = each("map.ppm", "out.ppm")
  with_shots(() => {
    write_file("out.ppm", our_ppm(flat(9)))
    write_file("map.ppm", our_ppm(flat(7)))
    check_all_or_nothing("dark.ppm bright.ppm -o out.ppm -m map.ppm", ignored_files: [other])
  })
}

test "whatever fails, a JPEG is the old one or the new one" with scenarios {
  with_shots(() => {
    expect run_command("dark.ppm dark.ppm -o room.jpg").exit_code == 0
    check_all_or_nothing("dark.ppm bright.ppm -o room.jpg --fit 2x2 --brighten 170")
  })
}

test "two runs can write one JPEG at once" with scenarios {
  with_shots(() => {
    check_concurrent("dark.ppm bright.ppm -o room.jpg", "dark.ppm dark.ppm -o room.jpg")
  })
}
