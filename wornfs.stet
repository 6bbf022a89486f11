// A file system for worn disks, which keeps extra copies of the bookkeeping blocks that the most
// files depend on.

pub module
