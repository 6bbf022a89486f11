// Runs calls on guarded files and on a plain Map of them, with wear and power cuts between them.
import random
import wornfs { Disk, Geometry, Volume }
import ./helpers/calls { Call, make_call, try_call }
import ./helpers/drawn_files {
  Files, any_call, drawn_folders, drawn_volume, expect_rules_kept, files_after, files_on, wear,
}
import ./helpers/power { cancel_power_cut, cut_at_each_write }
import ./helpers/volumes { contents_of, expect_balanced, remount, remounted, stored_on }

test "guarded files agree with a Map, through wear, power cuts and a full disk" (seed: u32) {
  set_time_limit(120s)
  var rng = random.new(seed), files = Files()
  var volume = drawn_volume(edit rng)
  for step in 0..50 {
    if rng.below(3) == 0 { wear(edit volume, edit rng) }
    if rng.below(8) == 0 { volume.cut_power_after(rng.below(20)) }

    call = any_call(edit rng, files)
    after = files_after(files, call)
    problem = try_call(edit volume, call)
    cancel_power_cut(edit volume)
    match problem {
      none => files = after
      some(:power_cut) => {
        remount(edit volume)
        if files_on(volume) == after { files = after }
      }
      some(:full) => expect call is :write(_, _) | :guard(_) | :move(_, _)
      some(_) => expect false
    }

    expect_rules_kept(volume, files)
    if problem is none and call is :rebalance { expect_balanced(volume.blocks()) }
    if problem is not none or step % 10 == 9 { expect files_on(volume) == files }
  }
}

test "a power cut at any write leaves the old files, marks and copies or the new" {
  call: Call = each(
    Call.guard("/c/plain"),
    :unguard("/a/kept"),
    :write("/a/kept", contents_of(4000, seed: 1)),
    :read("/a/kept"),
    :scrub,
    :rebalance,
  )

  var start = Volume.format(Disk(Geometry { surfaces: 3, tracks: 16, slots: 8 }), 20)
  for folder in drawn_folders[1..] { start.make_folder(folder) }
  for path in ["/a/kept", "/c/plain"] { start.write(path, contents_of(3000, seed: path.size)) }
  start.guard("/a/kept")
  sectors = stored_on(start.disk()).filter(item => item.is_data and item.path == "/a/kept")
  start.damage(:dead_sector(sectors[0].places[0]))
  start.damage(:garbled_sector(sectors[1].places[0]))

  var done = copy start
  expect try_call(edit done, call) is none
  outcomes = [start, done].map(volume => (files_on(volume), volume.extra_copies()))
  for cut in cut_at_each_write(start, (edit trial) => make_call(edit trial, call)) {
    var volume = remounted(cut)
    expect outcomes.has((files_on(volume), volume.extra_copies()))
  }
}
