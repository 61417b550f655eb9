// Shows a reading to a person.
import ./registers { Reading, Register }

const eyes: [Str; 4] = ["-", "o", "O", "*"]
const arms: [(Str, Str); 4] = [("/", "\\"), ("\\", "/"), ("-", "-"), ("~", "~")]
const wheels: [Str; 4] = ["", " >>", " <<", " @@"]
const mouths: [Str; 4] = ["_", "~", "v", "o"]

// Draws the robot on one line, as in \[o_o]/ >>
pub fn draw(reading: Reading) -> Text {
  eye = eyes[reading.value(:eyes)]
  (left, right) = arms[reading.value(:arms)]
  "{left}[{eye}{mouths[reading.value(:voice)]}{eye}]{right}{wheels[reading.value(:wheels)]}"
}

// Returns the headings of the columns that `cells` fills.
pub fn headings() -> List<Text> { Register.all.map(register => "{register.label}") + ["looks"] }

pub fn cells(reading: Reading) -> List<Text> {
  picture = if reading.is_dancing() { "{draw(reading)} DANCING" } else { draw(reading) }
  Register.all.map(register => "{reading.value(register)}") + [picture]
}

expect draw(Reading.of(_ => 0)) == `/[-_-]\`
expect draw(Reading.of(register => if register is :voice { 0 } else { 1 })) == `\[o_o]/ >>`
