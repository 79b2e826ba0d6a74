// The simulated disk has no /dev/stdout, so test/run.sh tries the standard streams.
import system
import server/scenarios { check_all_or_nothing, main_host, read_file, run_command, write_file }
import ./groom_files { firm_groom, groom_of, soft_groom, stalk_output }
import ./main { one_stable, refusal, with_tool }
import ./samples

const crop_groom = groom_of(
  [`"name": "crop", "points": [[0, 0, 0], [0.02, 0.01, 0]], "mass": 1.5e-7, "stiffness": 8e-9`],
  gravity: none,
)

const brow_groom = groom_of(
  [`"name": "brow", "points": [[0, 0, 0], [0.01, 0, 0]], "mass": 6e-8, "stiffness": 8e-9`],
  gravity: none,
)

// What may be replaced.

test "a groom that's named or piped in replaces an earlier output, or an empty file"
    with scenarios {
  source = each("firm", "-")
  earlier = each("", stalk_output("stable", `"stiffness":3`), `{"gravity":[0,-1,0],"strands":[]}`)
  with_tool(() => {
    write_file("a", earlier)
    expect run_command("{source} -o a", input: firm_groom).exit_code == 0
    expect read_file("a") == stalk_output("stable", `"stiffness":2`)
  })
}

test "the sculpted groom is never overwritten" with scenarios {
  with_tool(() => {
    expect run_command("firm -o ./firm") == refusal(2, "--out is the sculpted groom itself")
    expect read_file("firm") == firm_groom
  })
}

test "a named groom doesn't replace another" with scenarios {
  with_tool(() => {
    write_file("a.json", crop_groom)
    write_file("b.json", brow_groom)
    expect run_command("a.json --out b.json")
      == refusal(2, "--out has to be new, empty or an earlier output")
    expect run_command("b.json --out rest.json") == one_stable
  })
}

test "a groom that's piped in, even through a filter, replaces no sculpted groom" with scenarios {
  input = each(firm_groom, soft_groom)
  with_tool(() => {
    expect run_command("- -o firm", input: input)
      == refusal(2, "--out isn't an earlier output, and may be where the input came from")
    expect read_file("firm") == firm_groom
  })
}

// Whatever a filter was given, it can turn into a valid groom.
test "however its groom is given, a run destroys nothing that the command didn't write" (
  extra: Text,
  position: u16,
) with scenarios {
  original = each("x", firm_groom)
  cut = Int(position) % (original.size + 1)
  sculpted = original[..cut] + extra + original[cut..]
  with_tool(() => {
    write_file("a", sculpted)
    expect run_command("- -o a", input: firm_groom).exit_code == 2
    expect run_command("firm -o a").exit_code == 2
    expect read_file("a") == sculpted
  })
}

test "a groom that has become --out by the time of writing isn't replaced"
    with Fs, Disk, FileInfo, FileControl = system.FakeDisk.new() {
  Fs.files["a"] = copy brow_groom.bytes
  expect write_groom("a", CorrectedGroom { gravity: samples.down, strands: [] }) fails :bad_input(_)
  expect io.read("a") == brow_groom.bytes
}

// An output that can't be written.

test "an output that can't be written exits with 3" with scenarios {
  with_tool(() => {
    expect run_command("firm -o missing/a") == refusal(3, `"missing/a": no such file or folder`)

    write_file("a.json", crop_groom)
    expect run_command("a.json --out nowhere/rest.json")
      == refusal(3, `"nowhere/rest.json": no such file or folder`)
  })
}

test "an output that's a folder exits with 3, and keeps what's in it" with scenarios {
  earlier = stalk_output("stable", `"stiffness":2`)
  with_tool(() => {
    write_file("shots/rest.json", earlier)
    expect run_command("firm --out shots") == refusal(3, `"shots": it's a folder`)
    expect read_file("shots/rest.json") == earlier and read_file("firm") == firm_groom
  })
}

test "a bad groom exits with 2, even if --out has no folder" with scenarios {
  with_tool(() => {
    expect run_command("- -o missing/a", input: "[]").exit_code == 2
  })
}

test "a piped groom doesn't replace a file that can't be checked" with scenarios {
  with_tool(() => {
    main_host().edit_disk(disk => { disk.denied = ["firm"] })
    expect run_command("- -o firm", input: soft_groom) == refusal(3, `"firm": access is denied`)
  })
}

test "whatever fails, the output is the old file or the new one" with scenarios {
  with_tool(() => {
    write_file("a", stalk_output("stable", `"stiffness":3`))
    check_all_or_nothing("firm -o a")
  })
}
