// What happens to a capture if its copy in DATA/unchecked is missing, damaged or of an older form.
import decimal
import file_details
import io
import sim
import server/scenarios {
  becomes_true, consistently, count_files_containing, start, wait, write_file,
}
import ../packed_samples { Packer }
import ../units { Phase }
import ./helpers {
  FewPhases, checked, file_of, outcome, rejudged, sign_up, stop_after_upload, with_server,
  work_folder,
}

fn work_file() -> Path {
  [name] = io.list_names(work_folder) else panic("one capture is waiting")
  "{work_folder}/{name}"
}

fn change_work_file(change: fn(edit List<u8>)) {
  var bytes = io.read(work_file())
  change(edit bytes)
  write_file("{work_file()}", bytes)
}

// Changes a failing capture's work file before its check, and expects it to end with this status.
fn check_after_change(status: Str, change: fn(edit List<u8>)) {
  with_server(() => {
    ann = sign_up("ann")
    id = stop_after_upload(ann)
    change_work_file(change)
    start([])
    expect checked(ann, id).text_at("status") == status
  })
}

fn packed(phases: [Phase]) -> List<u8> {
  var packer = Packer()
  packer.add(phases) + packer.finish()
}

test "a start keeps the work files that are needed, and removes the others" with scenarios {
  with_server(() => {
    ann = sign_up("ann")
    id = stop_after_upload(ann)
    write_file("{work_folder}/stray", "# stray")
    start([])
    expect count_files_containing("# stray") == 0
    expect checked(ann, id).text_at("status") == "failed"
  })
}

test "a capture whose work file has gone says so, and can still be downloaded" with scenarios {
  with_server(() => {
    ann = sign_up("ann")
    id = stop_after_upload(ann)
    for name in io.list_names(work_folder) { io.remove("{work_folder}/{name}") }
    start([])
    expect checked(ann, id).text_at("status") == "lost"
    expect ann.get("/captures/{id}/samples").body == "0\n11\n"
  })
}

test "a capture is lost if its work file is cut short" with scenarios {
  check_after_change("lost", bytes => bytes.truncate(bytes.size / 2))
}

test "a capture doesn't pass because its work file has lost a bit" with scenarios {
  check_after_change("lost", bytes => {
    at = bytes.find_bytes([1, 0, 1, 0]) else panic("the row has a width, and two counts")
    bytes[at + 2] = 0  // the second sample's count of quanta
  })
}

test "a work file that begins with 0xff is lost, and its capture can be rechecked" with scenarios {
  is_all_over = each(false, true)
  with_server(() => {
    (ann, samples) = (sign_up("ann"), file_of("0 100 200 300 400"))
    id = stop_after_upload(ann, samples)
    change_work_file(bytes => if is_all_over { bytes.fill(0xff) } else { bytes[0] = 0xff })
    start([])
    expect checked(ann, id).text_at("status") == "lost"
    expect ann.get("/captures/{id}/samples").body == samples
    expect outcome(rejudged(ann, id, `{}`)) == "failed, 5 samples, 100 ns at window 1 from 0 s"
  })
}

test "a capture is lost whichever other byte its work file begins with" with scenarios {
  set_time_limit(5m)
  mask = each(1..256)
  check_after_change("lost", bytes => bytes[0] ^= u8(mask))
}

type Damage = flipped(bit: u8) | cut_short | zeroed_to_end | repeated

test "no damage to a work file gives a verdict" (damage: Damage) with scenarios {
  check_after_change("lost", bytes => {
    (before, at) = (copy bytes, Sim.below(bytes.size))
    match damage {
      :flipped(bit) => bytes[at] ^= 1 << (bit % 8)
      :cut_short => bytes.truncate(at)
      :zeroed_to_end => bytes[at..].fill(0)
      :repeated => bytes.extend(before[at..])
    }

    // The end was all zeros already.
    if bytes == before { bytes.truncate(at) }
  })
}

// What a work file may have become. Each case after the first is fine in itself.
type Impostor =
  | overwritten(from: u8, count: u8, byte: u8)
  | text_of(FewPhases)
  | packed_form_of(FewPhases)
  | whole_file
  | work_file_of_another
  | folder

test "a capture is lost if its work file is anything but the one that was written" (
  impostor: Impostor,
) with scenarios {
  with_server(() => {
    (ann, samples) = (sign_up("ann"), file_of("0 1 2 99 99 99"))
    other = stop_after_upload(ann)
    others = io.read(work_file())
    start([])
    _ = checked(ann, other)
    expect becomes_true(1m, () => io.list_names(work_folder).is_empty())

    id = stop_after_upload(ann, samples, "to_s=2")
    change_work_file(bytes => match impostor {
      :overwritten(from, count, byte) => {
        (before, at) = (copy bytes, Int(from) % bytes.size)
        bytes[at..min(at + Int(count) + 1, before.size)].fill(byte)
        if bytes == before { bytes[at] = ~byte }
      }
      :text_of(phases) => bytes = phases.map(it => decimal.text(it, 6)).join("\n").into_bytes()
      :packed_form_of(phases) => bytes = packed(phases)
      :whole_file => bytes = copy samples.bytes
      :work_file_of_another => bytes = others
      :folder => {}
    })

    if impostor is :folder {
      path = work_file()
      io.remove(path)
      io.make_folders(path)
    }

    start([])
    expect checked(ann, id).text_at("status") == "lost"
  })
}

test "a work file that can't be read is tried for some minutes, and is then lost" with scenarios {
  with_server(() => {
    ann = sign_up("ann")
    id = stop_after_upload(ann)
    file_details.chmod(work_file(), 0)
    start([])
    expect consistently(1m, () => ann.get("/captures/{id}").text_at("status") == "pending")
    wait(20m)
    expect ann.get("/captures/{id}").text_at("status") == "lost"
  })
}

test "a work file of text, as an earlier release left, is still checked" with scenarios {
  with_server(() => {
    ann = sign_up("ann")
    id = stop_after_upload(ann, "# old\n0\n12")
    write_file("{work_file()}", "# old\n0\n12")
    start([])
    expect checked(ann, id).json_at("result.worst.mtie_ns") == "12.000000"
  })
}

test "a work file with no checksum, as an earlier release left, is still checked" with scenarios {
  check_after_change("failed", bytes => bytes = packed([0, 11_000_000]))
}

// Its samples come from the stored file.
test "damage to the samples of a work file with no checksum doesn't change the verdict"
    with scenarios {
  check_after_change("failed", bytes => {
    bytes = packed([0, 11_000_000])
    at = bytes.find_bytes([1, 0, 1, 0]) else panic("the row has a width, and two counts")
    bytes[at + 2] = 0  // the second sample's count of quanta
  })
}
