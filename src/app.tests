// Starts a game on a night that a test has planned.
pub fn with_night(take night: Night) -> App { App { diary: Diary.new(0), night } }

// The same, just after a key that led to this notice.
pub fn with_notice(take night: Night, notice: Notice?) -> App {
  App { diary: Diary.new(0), night, notice }
}
