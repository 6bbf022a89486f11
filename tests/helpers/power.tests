// Cutting the power partway through a call.
import wornfs { Problem, Volume }

// No test makes this many writes, so a cut that's this far off never comes.
pub const no_cut: Size = 1 << 40

pub fn cancel_power_cut(edit volume: Volume) { volume.cut_power_after(no_cut) }

// Makes a call on a copy of `start` with the power cut at its first write, then on another with it
// cut at the second, and so on up to its last. Returns those volumes in order, with their power
// still off.
pub fn cut_at_each_write(start: Volume, call: fn(edit Volume) fails Problem) -> List<Volume> {
  var cuts = List<Volume>()
  loop {
    var volume = copy start
    volume.cut_power_after(cuts.size)
    call(edit volume) catch :power_cut {
      cuts.push(volume)
      continue
    }

    return cuts
  }
}
