// Makes the street that has a given number. A change to what this gives for a number would spoil
// every best time that people have saved for it.
import time
import ./blocks { Block, Scheme }
import ./builder { Builder }
import ./promises { is_well_built }
import ../rules/color { blue, green, red, white, yellow }
import ../rules/street { Street }

pub type Number = Int where 1 <= it <= 999_999, "Streets are numbered from 1 to 999999."

pub fn after(number: Number) -> Number { Number.of(number + 1) else 1 }

pub fn before(number: Number) -> Number { Number.of(number - 1) else 999_999 }

// Everyone gets the same street on the same date. On 9 January 2027 it's 270109.
pub fn number_for(date: time.Date) -> Number {
  Int(date.year).floor_mod(100) * 10_000 + Int(date.month) * 100 + Int(date.day)
}

const block_count = 11
const yard_width = 6

pub fn street_for(number: Number) -> Street {
  claim is_well_built(result)

  var it = Builder(number, yard_width)
  yard(edit it)
  it.turn_corner()
  for position, block in choose_blocks(edit it) {
    // Every street opens with red awnings under a green sign, which teaches the rule.
    scheme = if position == 0 {
      Scheme { steady: green, fading: blue, dark: red }
    } else {
      deal_colors(edit it)
    }

    block.build(edit it, scheme)
    it.turn_corner()
  }

  home(it)
}

// Every kind of block comes once before any comes again, and none comes twice running.
fn choose_blocks(edit it: Builder) -> List<Block> {
  var chosen: List<Block> = [:market]
  var deck = Block.all.filter(block => block != :market)
  while chosen.size < block_count {
    it.shuffle(edit deck)
    for block in deck {
      if chosen.size < block_count and chosen.last() != block { chosen.push(block) }
    }

    deck = Block.all
  }

  chosen
}

fn deal_colors(edit it: Builder) -> Scheme {
  var primaries = [red, green, blue]
  it.shuffle(edit primaries)
  Scheme { steady: primaries[0], fading: primaries[1], dark: primaries[2] }
}

// The back door of the club that she has just left.
fn yard(edit it: Builder) {
  proved require it.width == yard_width

  it.front(-8, yard_width, 9)
  it.paving(0, yard_width, white)
  it.wall(0, 0, 6, white)
  it.sign(3, 6, 3, red.plus(blue), :late)
}

fn home(take it: Builder) -> Street {
  it.start_block(11)
  it.front(1, 11, 9)
  it.paving(0, 11, white)
  it.wall(10, 0, 12, white)
  it.lantern(5, 4, 5, yellow, :late)
  it.finish(5)
}

const first_names: List<Text> = [
  "Lantern", "Magpie", "Tinsel", "Juniper", "Cinder", "Marmalade", "Sparrow", "Indigo", "Velvet",
  "Saffron", "Pewter", "Bellwether", "Tallow", "Nightjar", "Carmine", "Thimble", "Foxglove",
]

const last_names: List<Text> = ["Row", "Lane", "Street", "Walk", "Parade", "Passage", "Wharf"]

pub fn name_of(number: Number) -> Text {
  "{first_names[(number - 1) % first_names.size]} {last_names[(number - 1) % last_names.size]}"
}
