// Guards and rescues large files on large, damaged disks, and fails if that's slow.
import wornfs { Disk, Geometry, Scratch, SurfaceCount, Volume }
import ./helpers/checks { Wrong, check }

const shape = Geometry { surfaces: 2, tracks: 65_536, slots: 255 }

fn check_time(what: Str, limit: Duration, work: fn() fails Wrong | wornfs.Problem) {
  start = Clock.monotonic()
  work()
  time = Clock.monotonic() - start
  Console.print("{what}: {time.ms()} ms")
  check(time < limit, "it took over {limit} to {what}")
}

fn contents_of(size: Size, period: Int) -> List<u8> {
  List.filled_by(size, n => u8.wrap(n % period))
}

fn rescue_from_dead_surface() {
  var volume = Volume.format(Disk(shape), 600_000)
  contents = contents_of(500_000_000, 251)
  volume.write("/large", contents)
  volume.guard("/large")
  volume.rebalance()
  volume.damage(:dead_surface(1))
  volume = Volume.mount(volume.unmount())
  check_time("read 500 MB, with one of two surfaces dead", 10s, () => {
    check(volume.read("/large") == contents, "contents")
  })

  check(volume.exposed() == ["/large"], "exposed")
}

fn guard_on_scratched_disk() {
  var disk = Disk(shape)
  disk.damage(:scratch(Scratch { surface: 1, first_track: 30_000, last_track: 60_000 }))
  var volume = Volume.format(disk, 200_000)
  volume.write("/large", contents_of(190_000_000, 251))
  check_time("guard 190 MB, on a scratched disk", 3s, () => volume.guard("/large"))
  check(volume.exposed().is_empty(), "exposed")

  contents = contents_of(190_000_000, 241)
  check_time("replace them", 3s, () => volume.write("/large", contents))
  check(volume.exposed().is_empty() and volume.read("/large") == contents, "contents")
}

// Every surface but the first is scratched, the last of them once there's a file to rescue.
fn use_worn_disk(surfaces: SurfaceCount, first_track: Int, last_track: Int) {
  Console.print("{surfaces} surfaces, scratched from track {first_track} to {last_track}")
  var disk = Disk(Geometry { ..shape, surfaces })
  for surface in 1..surfaces - 1 {
    disk.damage(:scratch(Scratch { surface, first_track, last_track }))
  }

  var volume = Volume.format(disk, 200_000)
  contents = contents_of(50_000_000, 251)
  volume.write("/old", contents)
  volume.guard("/old")
  volume.rebalance()
  volume.damage(:scratch(Scratch { surface: surfaces - 1, first_track, last_track }))

  check_time("read", 3s, () => check(volume.read("/old") == contents, "contents"))
  check_time("replace", 3s, () => volume.write("/old", contents))
  check_time("write and guard", 3s, () => {
    volume.write("/new", contents)
    volume.guard("/new")
  })

  check_time("rebalance", 3s, () => volume.rebalance())
  check(volume.exposed().is_empty() == (last_track - first_track + 1 < shape.tracks), "exposed")
}

fn main() {
  for (first_track, last_track) in [(0, 65_535), (1, 60_000), (10_000, 65_535), (30_000, 60_000)] {
    for surfaces in 2..=3 { use_worn_disk(surfaces, first_track, last_track) }
  }

  guard_on_scratched_disk()
  rescue_from_dead_surface()
}
