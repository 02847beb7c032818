// All that carries over from one night to the next.
import ./bedding
import ./memory { Memory }
import ./night { Night }
import ./plan { Plan }

const full_tin = 4

pub data Diary {
  seed: u32,
  nights_slept: Size = 0,
  memory: Memory,
  biscuits: Size = bedding.biscuits_per_night,  // in the tin at the next bedtime
}

pub fn Diary.new(seed: u32) -> Diary { Diary { seed, memory: Memory.blank() } }

pub fn Diary.next_night(self) -> Night {
  claim result.bed.memory == @memory
  claim result.turn == 0 and result.has_time_to_warn()
  claim result.bed.bedding.biscuits.in_tin == @biscuits
  claim result.bed.bedding.biscuit_total() == @biscuits

  Night.new(Plan.draw(@seed, @nights_slept), @memory, @biscuits)
}

pub fn Diary.record(edit self, finished: Night) {
  claim @memory == (old @memory).after_night(finished.naps())
  claim @seed == old @seed and @nights_slept == old @nights_slept + 1

  // Each night adds two biscuits to what's left, up to four.
  claim @biscuits == min(finished.bed.bedding.biscuits.in_tin + 2, 4)

  @memory = @memory.after_night(finished.naps())
  @nights_slept += 1
  @biscuits = min(finished.bed.bedding.biscuits.in_tin + bedding.biscuits_per_night, full_tin)
}
