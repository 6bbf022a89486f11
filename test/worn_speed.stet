// Guards and rescues large files on large, damaged disks, and fails if that's slow.
import wornfs { Disk, Geometry, Scratch, Volume }

const shape = Geometry { surfaces: 2, tracks: 65_536, slots: 255 }

data Wrong { what: Text }

Wrong is Shown {
  fn text(self) -> Text { "wrong: {@what}" }
}

fn check(is_right: Bool, what: Str) {
  if not is_right { fail Wrong { what } }
}

fn check_time(what: Str, limit: Duration, work: fn() fails Wrong | wornfs.Problem) {
  start = Clock.monotonic()
  work()
  time = Clock.monotonic() - start
  Console.print("{what}: {time.ms()} ms")
  check(time < limit, "it took over {limit} to {what}")
}

fn contents_of(size: Size, period: Int) -> List<u8> {
  List.filled_by(size, n => u8.wrap(n % period))
}

fn rescue_from_dead_surface() {
  var volume = Volume.format(Disk(shape), 600_000)
  contents = contents_of(500_000_000, 251)
  volume.write("/large", contents)
  volume.guard("/large")
  volume.rebalance()
  volume.damage(:dead_surface(1))
  volume = Volume.mount(volume.unmount())
  check_time("read 500 MB, with one of two surfaces dead", 10s, () => {
    check(volume.read("/large") == contents, "contents")
  })

  check(volume.exposed() == ["/large"], "exposed")
}

fn guard_on_scratched_disk() {
  var disk = Disk(shape)
  disk.damage(:scratch(Scratch { surface: 1, first_track: 30_000, last_track: 60_000 }))
  var volume = Volume.format(disk, 200_000)
  volume.write("/large", contents_of(190_000_000, 251))
  check_time("guard 190 MB, on a scratched disk", 3s, () => volume.guard("/large"))
  check(volume.exposed().is_empty(), "exposed")

  contents = contents_of(190_000_000, 241)
  check_time("replace them", 3s, () => volume.write("/large", contents))
  check(volume.exposed().is_empty() and volume.read("/large") == contents, "contents")
}

fn main() {
  guard_on_scratched_disk()
  rescue_from_dead_surface()
}
