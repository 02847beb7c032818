// All that carries over from one night to the next.
import ./memory { Memory }
import ./night { Night }
import ./plan { Plan }

pub data Diary { seed: u32, nights_slept: Size = 0, memory: Memory }

pub fn Diary.new(seed: u32) -> Diary { Diary { seed, memory: Memory.blank() } }

pub fn Diary.next_night(self) -> Night {
  claim result.bed.memory == @memory
  claim result.turn == 0 and result.has_time_to_warn()

  Night.new(Plan.draw(@seed, @nights_slept), @memory)
}

pub fn Diary.record(edit self, finished: Night) {
  claim @memory == (old @memory).after_night(finished.naps())
  claim @seed == old @seed and @nights_slept == old @nights_slept + 1

  @memory = @memory.after_night(finished.naps())
  @nights_slept += 1
}
