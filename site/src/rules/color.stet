// Paint and light are both mixes of the same three primaries.

pub data Color { has_red: Bool = false, has_green: Bool = false, has_blue: Bool = false }

pub type Primary = red | green | blue

pub const black = Color {}
pub const red = Color { has_red: true }
pub const green = Color { has_green: true }
pub const blue = Color { has_blue: true }
pub const yellow = red.plus(green)
pub const white = yellow.plus(blue)

pub fn Color.has(self, primary: Primary) -> Bool {
  match primary {
    :red => @has_red
    :green => @has_green
    :blue => @has_blue
  }
}

pub fn Color.name(self) -> Str { name_of(@has_red, @has_green, @has_blue) }

table name_of(has_red: Bool, has_green: Bool, has_blue: Bool) -> Str {
  false | false | false => "black"
  true  | false | false => "red"
  false | true  | false => "green"
  false | false | true  => "blue"
  true  | true  | false => "yellow"
  true  | false | true  => "magenta"
  false | true  | true  => "cyan"
  true  | true  | true  => "white"
}

// Two lights that fall on the same place add up.
pub fn Color.plus(self, other: Color) -> Color {
  claim every primary: Primary { result.has(primary) == (@has(primary) or other.has(primary)) }

  Color {
    has_red: @has_red or other.has_red,
    has_green: @has_green or other.has_green,
    has_blue: @has_blue or other.has_blue,
  }
}

// Returns what this paint reflects of a light.
pub fn Color.under(self, light: Color) -> Color {
  claim every primary: Primary {
    result.has(primary) == (@has(primary) and light.has(primary))
  }

  Color {
    has_red: @has_red and light.has_red,
    has_green: @has_green and light.has_green,
    has_blue: @has_blue and light.has_blue,
  }
}

expect red.under(green) == black
expect yellow.under(red) == red
expect white.under(red.plus(green)) == yellow
expect blue.under(white) == blue

expect [red, green, blue, yellow, red.plus(blue)].map(it => Text(it.name()))
  == ["red", "green", "blue", "yellow", "magenta"]
