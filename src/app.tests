// Starts a game on a night that a test has planned.
pub fn with_night(take night: Night) -> App { App { diary: Diary.new(0), night } }
