// The free sectors, and the choice of where things go. This is only kept in memory, and is worked
// out from the tree on mounting, so there's no free-space map on the disk to lose.
import bitset { BitSet }
import ./copies { Copies }
import ./disk { Disk }
import ./geometry { Geometry, Place, SlotCount }
import ./matching { widen }

const max_anchor_tracks = 16

// With two, the next anchor always fits beside the current one.
const anchor_slots = 2

// Each sector belongs to one zone.
// - `anchor` is the first slots of a few evenly spaced tracks, where mounting looks for the volume.
// - `spare` is the last slots of every track. Only extra copies go there until the disk is nearly
//   full, so even then there's room on many different surfaces and tracks.
pub type Zone = anchor | main | spare

// The free sectors of one zone on one surface, each as `track * slots + slot`.
type Pool {
  sectors: BitSet = BitSet(),
  size: Size = 0,
  // Every track that has one of the sectors, and others until a search finds that they don't. It
  // lets a search cross a full or scratched band without looking at each sector there.
  tracks: BitSet = BitSet(),
}

pub type Space {
  geometry: Geometry,
  first_spare_slot: Int,
  anchor_tracks: BitSet,
  pools: List<Pool>,
  // The free sectors outside the anchor zone. Some may be dead without having been tried yet.
  pub readonly free: Size = 0,
  // Sectors that were free and turned out to be dead.
  dead: List<Place> = [],
  // How many more sectors `take_next` may give out before it looks for dead ones again.
  takes_until_search: Int = 0,
  // First copies and file data follow one another from here.
  next_surface: Int = 0,
  next_tracks: List<Int>,
}

// Every place where an anchor can be.
pub fn anchor_places(geometry: Geometry) -> List<Place> {
  var places = List<Place>()
  count = min(geometry.tracks, max_anchor_tracks)
  for step in 0..count {
    for surface in 0..geometry.surfaces {
      for slot in 0..min(anchor_slots, geometry.slots) {
        places.push(Place(surface, step * geometry.tracks / count, slot))
      }
    }
  }

  places
}

// Starts with every sector free, and about `spare_sectors` of them in the spare zone.
pub fn Space.new(geometry: Geometry, spare_sectors: Size) -> Space {
  var space = Space {
    geometry,
    first_spare_slot: first_spare_slot(geometry, spare_sectors),
    anchor_tracks: BitSet.of(anchor_places(geometry).map(place => Size(place.track))),
    pools: [],
    next_tracks: List.filled(geometry.surfaces, 0),
  }

  space.free_all()
  space
}

// Moves the edge of the spare zone to where a new Space would have it. The same sectors stay free.
pub fn Space.resize_spare(edit self, spare_sectors: Size) {
  @first_spare_slot = first_spare_slot(@geometry, spare_sectors)

  // The last search was sized for another reserve.
  @takes_until_search = 0

  spare_zone = @whole_pool(:spare)
  for surface in 0..@geometry.surfaces {
    (main, spare) = (@pool_index(:main, surface), @pool_index(:spare, surface))
    var free = copy @pools[main].sectors
    free.add_all(@pools[spare].sectors)

    var free_spare = copy free
    free_spare.retain_all(spare_zone.sectors)
    free.remove_all(spare_zone.sectors)
    @pools[main] = Pool { size: free.count(), sectors: free, tracks: spare_zone.tracks }
    @pools[spare] = Pool {
      size: free_spare.count(),
      sectors: free_spare,
      tracks: spare_zone.tracks,
    }
  }
}

// Frees every sector that isn't known to be dead.
pub fn Space.free_all(edit self) {
  @pools.clear()
  @free = 0
  @takes_until_search = 0
  for zone in Zone.all {
    pool = @whole_pool(zone)
    @pools.grow_by(@geometry.surfaces, pool)
    if zone is not :anchor { @free += pool.size * @geometry.surfaces }
  }

  for place in copy @dead { _ = @occupy(place) }
}

// The sectors that have been taken or occupied, and not released.
pub fn Space.in_use(self) -> Size {
  @geometry.sectors() - @pools.sum(pool => pool.size) - @dead.size
}

// The free sectors of the fullest surface.
pub fn Space.least_free(self) -> Int {
  var least: Int = @free
  for surface in 0..@geometry.surfaces { least = min(least, @free_on(surface)) }
  least
}

pub fn Space.zone_of(self, place: Place) -> Zone {
  (from, to) = @slots_of(:main, place.track)
  if place.slot < from { :anchor } else if place.slot < to { :main } else { :spare }
}

// Marks a sector as in use, and returns false if it already was.
pub fn Space.occupy(edit self, place: Place) -> Bool {
  zone = @zone_of(place)
  sector = @sector_of(place)
  edit pool = @pools[@pool_index(zone, place.surface)]
  if not pool.sectors.remove(sector) { return false }
  pool.size -= 1
  if zone is not :anchor { @free -= 1 }
  true
}

// Frees a sector, unless it has died.
pub fn Space.release(edit self, disk: Disk, place: Place) {
  zone = @zone_of(place)
  sector = @sector_of(place)
  edit pool = @pools[@pool_index(zone, place.surface)]
  if not pool.sectors.add(sector) { panic("a sector was released twice") }
  pool.size += 1
  pool.tracks.add(place.track)
  if zone is not :anchor { @free += 1 }
  _ = @try_sector(disk, place)
}

// Whether this many of the free sectors outside the anchor zone work. It tries them to find out.
pub fn Space.has_working(edit self, disk: Disk, wanted: Int) -> Bool {
  if wanted > @free { return false }

  var lacking = wanted
  for surface in 0..@geometry.surfaces { lacking -= @search_for_dead(disk, surface, lacking) }
  lacking == 0
}

// Takes a working sector for file data or a block's first copy.
//
// `reserve` is how many sectors the caller has to keep from files. As long as `free` is at least
// that, so is the number of free sectors that worked when they were last tried.
pub fn Space.take_next(edit self, disk: Disk, reserve: Size) -> Place? {
  if @takes_until_search <= 0 {
    // Each sector that's taken may also add one to the reserve, so three times it will last.
    for surface in 0..@geometry.surfaces { _ = @search_for_dead(disk, surface, 3 * reserve) }
    @takes_until_search = reserve
  }

  @takes_until_search -= 1
  @take_in_turn(disk, reserve) else @take_on_emptiest(disk)
}

// Takes a working sector for an extra copy, on a surface and a track that `copies` doesn't use.
pub fn Space.take_apart(edit self, disk: Disk, copies: Copies) -> Place? {
  place = try @find_apart(disk, copies)
  _ = @occupy(place)
  place
}

// The same for a guarded file's second copy, which may be large. The spare zone would scatter that
// over a track for every few sectors, so the main zone comes first, if it has room within a quarter
// of the disk after the spare zone's.
pub fn Space.take_twin(edit self, disk: Disk, copies: Copies) -> Place? {
  var emptiest: Int? = none
  for surface in 0..@geometry.surfaces {
    if copies.has_surface(surface) { continue }
    if emptiest is some(best) and @free_on(best) >= @free_on(surface) { continue }
    emptiest = surface
  }

  surface = try emptiest
  farthest = copies.farthest_track(@geometry.tracks)
  track = @next_free_track(:spare, surface, farthest) else farthest
  if @next_free_track(:main, surface, track) is some(found)
      and (found - track).floor_mod(@geometry.tracks) <= @geometry.tracks / 4
      and @take_on(disk, :main, surface, track, copies) is some(place) {
    return place
  }

  @take_apart(disk, copies)
}

// Returns a free sector of another surface, if all of those are on the same track as `place`.
pub fn Space.find_last_room_beside(edit self, disk: Disk, place: Place) -> Place? {
  if @find_apart(disk, Copies.of(place)) is not none { return none }
  for surface in 0..@geometry.surfaces {
    if surface == place.surface { continue }
    for zone in [Zone.spare, :main] {
      if @find_on(disk, zone, surface, place.track, Copies()) is some(found) { return found }
    }
  }

  none
}

// Adds working places for an anchor to `kept`, up to `wanted`, and takes none of them. The first is
// a free one. Where the free ones aren't enough, others may be those of the `present` anchor.
pub fn Space.find_for_anchor(
  edit self,
  disk: Disk,
  kept: Copies,
  wanted: Int,
  present: Copies,
) -> Copies {
  var farthest = kept
  while farthest.size < wanted { farthest.add(@find_in(disk, :anchor, farthest) else break) }
  if farthest.is_empty() or farthest.size >= wanted { return farthest }

  free = anchor_places(@geometry).filter(place => @is_free(place) and disk.read(place) is not none)
  room = free + present.all().filter(place => disk.read(place) is not none)

  // One sector is left for the anchor after this one.
  sectors = Set.of(room + kept.all()).size
  most = min(wanted, min(sectors - 1, Set.of(room.map(place => place.surface)).size + kept.size))
  var best = widen(farthest, max(kept.size, 1), room, most)
  for first in free {
    if not kept.is_empty() or best.size >= most { break }
    other = widen(Copies.of(first), 1, room, most)
    if other.size > best.size { best = other }
  }

  best
}

// Takes a place for an anchor on one place's surface, and on its track if there's room.
pub fn Space.take_anchor_beside(edit self, disk: Disk, place: Place, copies: Copies) -> Place? {
  @take_on(disk, :anchor, place.surface, place.track, copies)
}

// Fills a track of the main zone before it moves to the next surface, so files stay together. It
// leaves each surface its part of the reserve, since copies need room on several.
fn Space.take_in_turn(edit self, disk: Disk, reserve: Size) -> Place? {
  var with_room = 0
  for surface in 0..@geometry.surfaces {
    if @free_on(surface) > 0 { with_room += 1 }
  }

  for _ in 0..@geometry.surfaces {
    surface = @next_surface
    found = if @free_on(surface) * with_room > reserve {
      @take_onward(disk, :main, surface)
    } else {
      none
    }

    if found is some(place) and @has_free_on_track(:main, place) { return place }

    @next_surface = (surface + 1) % @geometry.surfaces
    if found is not none { return found }
  }

  none
}

// The last of the room is taken evenly, so that no surface runs out before the others.
fn Space.take_on_emptiest(edit self, disk: Disk) -> Place? {
  // A surface that gives nothing has turned out to have no free sectors.
  while @free > 0 {
    var emptiest = 0
    for surface in 1..@geometry.surfaces {
      if @free_on(surface) > @free_on(emptiest) { emptiest = surface }
    }

    for zone in [Zone.main, :spare] {
      if @take_onward(disk, zone, emptiest) is some(place) { return place }
    }
  }

  none
}

fn Space.take_onward(edit self, disk: Disk, zone: Zone, surface: Int) -> Place? {
  place = try @take_on(disk, zone, surface, @next_tracks[surface], Copies())
  @next_tracks[surface] = place.track
  place
}

fn Space.find_apart(edit self, disk: Disk, copies: Copies) -> Place? {
  @find_in(disk, :spare, copies) else @find_in(disk, :main, copies)
}

// Tries the emptiest surface first, so that none runs out before the others.
fn Space.find_in(edit self, disk: Disk, zone: Zone, copies: Copies) -> Place? {
  track = copies.farthest_track(@geometry.tracks)
  var tried: u32 = 0
  for place in copies.all() { tried |= u32(1) << place.surface }

  for _ in copies.size..@geometry.surfaces {
    var emptiest = 0, most_free = 0
    for surface in 0..@geometry.surfaces {
      size = @pools[@pool_index(zone, surface)].size
      if ((tried >> surface) & 1) == 0 and size > most_free {
        (emptiest, most_free) = (surface, size)
      }
    }

    if most_free == 0 { break }
    if @find_on(disk, zone, emptiest, track, copies) is some(place) { return place }
    tried |= u32(1) << emptiest
  }

  none
}

fn Space.take_on(
  edit self,
  disk: Disk,
  zone: Zone,
  surface: Int,
  track: Int,
  copies: Copies,
) -> Place? {
  place = try @find_on(disk, zone, surface, track, copies)
  _ = @occupy(place)
  place
}

// Returns the first free sector that works from `start_track` on, wrapping around, and that's off
// the tracks of `copies`.
fn Space.find_on(
  edit self,
  disk: Disk,
  zone: Zone,
  surface: Int,
  start_track: Int,
  copies: Copies,
) -> Place? {
  index = @pool_index(zone, surface)
  if @pools[index].size == 0 { return none }

  slots = @geometry.slots
  start = start_track * slots
  for (first, end) in [(start, @geometry.tracks * slots), (0, start)] {
    var from = first
    while @pools[index].first_from(from, slots) is some(sector) and sector < end {
      decreases end - from

      place = Place(surface, sector / slots, sector % slots)
      if copies.has_track(place.track) {
        from = (sector / slots + 1) * slots
        continue
      }

      if @try_sector(disk, place) { return place }
      from = sector + 1
    }
  }

  none
}

// Tries a surface's free sectors until `enough` of them have worked, or all have been tried, and
// returns how many worked.
fn Space.search_for_dead(edit self, disk: Disk, surface: Int, enough: Size) -> Size {
  slots = @geometry.slots
  var working = 0
  for zone in [Zone.spare, :main] {
    index = @pool_index(zone, surface)
    var from = 0
    while working < enough and @pools[index].first_from(from, slots) is some(sector) {
      if @try_sector(disk, Place(surface, sector / slots, sector % slots)) { working += 1 }
      from = sector + 1
    }
  }

  working
}

// Returns whether a free sector works. If it doesn't, it's never offered or counted again.
fn Space.try_sector(edit self, disk: Disk, place: Place) -> Bool {
  if disk.read(place) is not none { return true }
  _ = @occupy(place)
  @dead.push(place)
  false
}

fn Space.is_free(self, place: Place) -> Bool {
  @pools[@pool_index(@zone_of(place), place.surface)].sectors.has(@sector_of(place))
}

fn Space.free_on(self, surface: Int) -> Int {
  @pools[@pool_index(:main, surface)].size + @pools[@pool_index(:spare, surface)].size
}

// Returns the first track from `track` on, wrapping around, that has a free sector in a zone.
fn Space.next_free_track(edit self, zone: Zone, surface: Int, track: Int) -> Int? {
  slots = @geometry.slots
  edit pool = @pools[@pool_index(zone, surface)]
  if pool.size == 0 { return none }
  sector = pool.first_from(track * slots, slots) else pool.first_from(0, slots) else return none
  sector / slots
}

// Returns the first of the sectors that's `from` or later.
fn Pool.first_from(edit self, from: Size, slots: SlotCount) -> Size? {
  if @sectors.has(from) { return from }

  var next = from / slots
  while @tracks.first_from(next) is some(track) {
    start = max(from, track * slots)
    if @sectors.count_in(start, (track + 1) * slots) > 0 { return @sectors.first_from(start) }
    if start == track * slots { @tracks.remove(track) }
    next = track + 1
  }

  none
}

fn Space.has_free_on_track(self, zone: Zone, place: Place) -> Bool {
  (_, to) = @slots_of(zone, place.track)
  end = place.track * @geometry.slots + to
  @pools[@pool_index(zone, place.surface)].sectors.count_in(@sector_of(place), end) > 0
}

// All of a zone's sectors on one surface.
fn Space.whole_pool(self, zone: Zone) -> Pool {
  var pool = Pool {}
  _ = pool.tracks.add_range(0, @geometry.tracks)
  for track in 0..@geometry.tracks {
    (from, to) = @slots_of(zone, track)
    start = track * @geometry.slots
    pool.size += pool.sectors.add_range(start + from, start + to)
  }

  pool
}

fn first_spare_slot(geometry: Geometry, spare_sectors: Size) -> Int {
  max(geometry.slots - spare_sectors.ceil_div(geometry.surfaces * geometry.tracks), 0)
}

// The slots of a track that are in a zone, from the first up to but not including the second.
fn Space.slots_of(self, zone: Zone, track: Int) -> (Int, Int) {
  first_main = if @anchor_tracks.has(track) { min(anchor_slots, @geometry.slots) } else { 0 }
  first_spare = max(first_main, @first_spare_slot)
  match zone {
    :anchor => (0, first_main)
    :main => (first_main, first_spare)
    :spare => (first_spare, @geometry.slots)
  }
}

fn Space.pool_index(self, zone: Zone, surface: Int) -> Int {
  Int(zone) * @geometry.surfaces + surface
}

fn Space.sector_of(self, place: Place) -> Size { place.track * @geometry.slots + place.slot }
