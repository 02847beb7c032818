// Starts a game on a night that a test has set up, as if the last key had led to `notice`.
pub fn with_night(take night: Night, notice: Notice? = none) -> App {
  App { diary: Diary.new(0), night, notice }
}
