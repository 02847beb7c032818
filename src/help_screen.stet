// Draws the page that explains the game.
import extra/tui { Frame, Run, Style }

const text_column = 11

table Topic | title: Str {
  aim       | "Your job"
  sleep     | "Sleep"
  sofa      | "Sofa"
  dog       | "Noodle"
  blankets  | "Blankets"
  pillows   | "Pillows"
  bottle    | "Bottle"
  biscuits  | "Biscuits"
  keys      | "Keys"
}

table advice(topic: Topic) -> Str {
  :aim      => "Give Ada and Ben a good night. The stars go by whoever slept worse."
  :sleep    => "Sleepers roll over when they're cold, cramped or lightly asleep. Deep sleepers stay put. Orange, or ~~, shows where the bed is warm."
  :sofa     => "Anyone kept awake for two hours leaves for it. Key a calls Ada back and b calls Ben, once a night each, but with only an hour's patience."
  :dog      => "Noodle may take a warm place that's left, and remembers the good ones tomorrow night. You can't move Noodle. Nobody can move Noodle."
  :blankets => "Put one down to tuck it in. It holds for four rolls, and after that it can be shrugged off or stolen."
  :pillows  => "Each head wants one. Noodle hates climbing over them, so use them to save the place of someone who has got up."
  :bottle   => "It warms a cold person, or lures the dog away from one. Once Noodle is lying on it, you can't move it or refill it."
  :biscuits => "Bribe Noodle away from someone. Noodle stirs, goes to eat it, and sleeps it off for an hour unless there's a noise. You lose it if a person rolls onto it, if you put down another, or at 07:00. The tin gains two a night, up to four. People can block Noodle's way to one."
  :keys     => "1 to 7 or tab picks a thing, the arrows or h j k l aim it, r turns it and enter puts it down. Space waits, and p runs the clock."
}

pub fn draw(edit frame: Frame) {
  frame.put(0, 0, "The Greyhound Gets the Bed", Style { bold: true })
  var row = 2
  for topic in Topic.all {
    frame.put(0, row, topic.title, Style { color: :yellow, bold: true })
    lines = tui.wrap([Run { text: advice(topic) }], frame.columns - text_column)
    for index, line in lines { frame.put_row(text_column, row + index, line) }

    // There's only room for a gap before the keys.
    row += lines.size + if topic is :biscuits { 1 } else { 0 }
  }
}
