// Runs a large volume through every call, checks the results, and prints how long each part took.
// Its argument is the number of files.
import wornfs { Disk, Geometry, Volume }
import ./helpers/checks { Wrong, check }

fn print_time(what: Str, start: MonotonicTime) {
  Console.print("{what}: {(Clock.monotonic() - start).ms()} ms")
}

fn timed<E>(what: Str, work: fn() fails E) fails E {
  start = Clock.monotonic()
  work()
  print_time(what, start)
}

// Half of the files are in one folder, and the rest are spread over 99.
fn path_of(n: Int) -> Text { "/stock/{if n % 2 == 0 { 0 } else { 1 + n % 99 }}/item {n}" }

fn many_files(files: Int) {
  geometry = Geometry { surfaces: 8, tracks: 16 + files / 100, slots: 63 }
  var volume = Volume.format(Disk(geometry), geometry.sectors() / 20)
  volume.make_folder("/stock")
  for n in 0..100 { volume.make_folder("/stock/{n}") }
  volume.rebalance()

  timed("write {files} files", () => for n in 0..files { volume.write(path_of(n), "record {n}") })
  timed("rebalance", () => volume.rebalance())
  timed("read them", () => {
    for n in 0..files {
      check(volume.read(path_of(n)) == "record {n}".bytes, "contents")
    }
  })

  timed("list half of them", () => check(volume.list("/stock/0").size == files.ceil_div(2), "list"))
  timed("move that half 10,000 times", () => {
    for _ in 0..5000 {
      volume.move("/stock/0", "/stock/1/moved")
      volume.move("/stock/1/moved", "/stock/0")
    }
  })

  check(
    volume.blocks().all(block => block.role is :file or block.places.size > 1),
    "too few copies",
  )
  volume.damage(:dead_surface(3))
  start = Clock.monotonic()
  volume = Volume.mount(volume.unmount())
  print_time("mount, with a dead surface", start)
  timed("rebalance", () => volume.rebalance())
  timed("scrub", () => {
    losses = volume.scrub()
    check(losses.all(loss => loss.kind is :file), "a folder was lost")
    Console.print("{losses.size} files were on that surface")
  })

  ranked = volume.blocks().sorted_by(block => (block.files, block.places.size))
  check(ranked.map(block => block.places.size).is_sorted(), "balance")
  check(ranked.sum(block => block.places.size - 1) == volume.allowance(), "allowance")
  timed("remove them all", () => for n in 0..files { volume.remove(path_of(n)) })
}

fn large_file(size: Size) {
  var volume = Volume.format(Disk(Geometry { surfaces: 16, tracks: 65_536, slots: 255 }), 1000)
  contents = List.filled_by(size, n => u8.wrap(n % 251))
  timed("write {size} bytes, on the largest disk", () => volume.write("/large", contents))
  timed("read them", () => check(volume.read("/large") == contents, "contents"))
  timed("rebalance", () => volume.rebalance())
}

fn large_guarded_file(size: Size) {
  allowance = size / 1000
  geometry = Geometry { surfaces: 16, tracks: 65_536, slots: 255 }
  var volume = Volume.format(Disk(geometry), allowance)
  contents = List.filled_by(size, n => u8.wrap(n % 251))
  volume.write("/large", contents)
  timed("guard {size} bytes, on the largest disk", () => volume.guard("/large"))
  timed("replace them", () => volume.write("/large", contents))
  timed("rebalance", () => volume.rebalance())
  volume.damage(:dead_surface(3))
  timed(
    "read them, with a dead surface",
    () => check(volume.read("/large") == contents, "contents"),
  )
  timed("list the exposed files", () => check(volume.exposed().is_empty(), "exposed"))
  timed("unguard them", () => volume.unguard("/large"))
  check(volume.read("/large") == contents, "contents")
}

fn many_guarded_files(files: Int) {
  geometry = Geometry { surfaces: 8, tracks: 16 + files / 60, slots: 63 }
  var volume = Volume.format(Disk(geometry), 5 * files / 2)
  volume.make_folder("/stock")
  for n in 0..100 { volume.make_folder("/stock/{n}") }
  for n in 0..files { volume.write(path_of(n), "record {n}") }

  timed("guard {files} files", () => for n in 0..files { volume.guard(path_of(n)) })
  timed("lower the allowance to what's in use", () => volume.set_allowance(volume.extra_copies()))
  timed("raise it again", () => volume.set_allowance(5 * files / 2))
  timed("list them as exposed", () => check(volume.exposed().size == files, "exposed"))
  timed("rebalance", () => volume.rebalance())
  volume.damage(:dead_surface(3))
  timed("repair them, with a dead surface", () => check(volume.exposed().is_empty(), "exposed"))
  timed("unguard them", () => for n in 0..files { volume.unguard(path_of(n)) })
  check(volume.scrub().is_empty(), "a file was lost")
}

fn largest_allowance() {
  var volume = Volume.format(Disk(Geometry { surfaces: 16, tracks: 65_536, slots: 255 }), 0)
  free = volume.free_sectors()
  timed("raise the largest disk's allowance by 1", () => volume.set_allowance(1))
  timed("raise it to {free / 2}", () => volume.set_allowance(free / 2))
  check(volume.free_sectors() == free % 2, "free sectors")
  timed("lower it to 0", () => volume.set_allowance(0))
  check(volume.free_sectors() == free, "free sectors")
}

fn deep_folders(depth: Int, allowance: Size) {
  var volume =
    Volume.format(Disk(Geometry { surfaces: 4, tracks: 16 + depth / 50, slots: 63 }), allowance)
  volume.make_folder("/d")
  timed("nest {depth} folders", () => {
    for _ in 1..depth {
      volume.make_folder("/outer")
      volume.move("/d", "/outer/d")
      volume.move("/outer", "/d")
    }
  })

  path = "/d".repeat(depth) + "/f"
  timed("write, rebalance and read at the bottom", () => {
    volume.write(path, "deep")
    volume.rebalance()
    check(volume.read(path) == "deep".bytes, "contents")
  })

  timed("split the bottom folder, with an allowance of {allowance}", () => {
    for n in 0..4 { volume.write("{path}{n}{"x".repeat(250)}", "") }
    check(volume.extra_copies() == allowance, "allowance")
  })

  timed("guard a file at the bottom, and rebalance", () => {
    volume.guard(path)
    volume.rebalance()
    check(volume.exposed().is_empty() == (allowance > depth), "exposed")
  })
}

fn main() {
  files = match Env.args() {
    [count] => count.to_int() else fail Wrong { what: "the number of files" }
    else => 20_000
  }

  many_files(files)
  large_file(files * 500)
  many_guarded_files(files)
  large_guarded_file(files * 500)
  largest_allowance()
  for allowance in [100, files / 10 + 10] { deep_folders(files / 10, allowance) }
}
