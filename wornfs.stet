// A file system for worn disks, which keeps extra copies of the bookkeeping blocks that the most
// files depend on.

pub module

import ./core/disk
import ./core/geometry

pub const sector_size = geometry.sector_size

pub type Geometry = geometry.Geometry
pub type SurfaceCount = geometry.SurfaceCount
pub type TrackCount = geometry.TrackCount
pub type SlotCount = geometry.SlotCount
pub type Place = geometry.Place

pub type Disk = disk.Disk
pub type Damage = disk.Damage
pub type Scratch = disk.Scratch
pub type PowerCut = disk.PowerCut
