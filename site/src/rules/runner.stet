// How the runner moves. Speeds are in millimeters a tick.
import ./collision { is_against, is_clear }
import ./rect { Direction, Rect }
import ./scene { Scene }

pub const width = 600
pub const height = 1400
pub const top_speed = 150

const grip = 25
const air_grip = 16
const gravity = 15
pub const fastest_fall = 340
const fastest_wall_slide = 70
const jump_speed = 325
pub const wall_jump_speed = 295

// She rises no faster than this once the jump key is let go, so a tap makes a hop. A wall jump
// is always a full one, or tapping wouldn't climb.
const hop_speed = 140

// For this many ticks, a jump that's pressed too early is remembered, and a ledge or a wall that
// she has just left still counts.
const grace_ticks = 6

// A wall jump carries her outward for this many ticks before she can steer again.
const push_ticks = 6

pub table Steer | sign: Int {
  straight      | 0
  left          | -1
  right         | 1
}

// What the player holds during one tick. Each tick that uses the jar is a press of its own.
pub data Keys { steer: Steer = :straight, is_jumping: Bool = false, uses_jar: Bool = false }

pub type Footing = air | ground | wall_on_left | wall_on_right

pub type Runner {
  pub readonly body: Rect,
  pub readonly speed_x: Int = 0,
  pub readonly speed_y: Int = 0,
  pub readonly footing: Footing = :ground,
  pub readonly faces_left: Bool = false,
  pub readonly was_jumping: Bool = false,
  last_footing: Footing = :air,
  footing_grace: Int = 0,
  jump_grace: Int = 0,
  push: Int = 0,
}
  claim @body.right == @body.left + width and @body.top == @body.bottom + height
  claim -top_speed <= @speed_x <= top_speed and -fastest_fall <= @speed_y <= jump_speed

// Stands her with the middle of her feet at this point.
pub fn Runner.new(x: Int, y: Int) -> Runner {
  claim result.body.left + result.body.right == 2 * x and result.body.bottom == y
  claim result.speed_x == 0 and result.speed_y == 0 and not result.remembers_press()

  left = x - width / 2
  Runner { body: Rect { left, right: left + width, bottom: y, top: y + height } }
}

pub fn Runner.x(self) -> Int {
  claim 2 * result == @body.left + @body.right

  @body.left + width / 2
}

// Whether she's rising in a jump that letting go would cut short.
pub fn Runner.is_leaping(self) -> Bool { @last_footing == :ground and @speed_y > hop_speed }

// Whether a press that came too early may still make her jump.
pub spec fn Runner.remembers_press(self) -> Bool { @jump_grace != 0 }

// She moves across first and then up or down, so this is where her path turns.
pub spec fn elbow(from: Rect, to: Rect) -> Rect { Rect { ..from, left: to.left, right: to.right } }

// Whether a move went as far as it could: the whole way, keeping its speed, or up to something
// solid. `went` and the speeds count in the direction of `forward`.
spec fn is_whole(
  scene: Scene,
  end: Rect,
  backward: Direction,
  forward: Direction,
  wanted: Int,
  went: Int,
  speed_after: Int,
) -> Bool {
  if went == wanted { return speed_after == wanted }
  speed_after == 0
    and ((0 <= went < wanted and is_against(scene, end, forward))
      or (wanted < went <= 0 and is_against(scene, end, backward)))
}

// What every tick of running has to keep to.
pub spec fn is_fair_move(scene: Scene, before: Runner, keys: Keys, after: Runner) -> Bool {
  (from, to) = (before.body, after.body)
  turn = elbow(from, to)
  wanted = before.urged_by(keys)

  // Her whole path is clear of everything that's solid in the picture that the player saw.
  is_path_clear = is_clear(scene, from, turn) and is_clear(scene, turn, to)

  // She goes exactly as far as her speed takes her, unless something solid is in the way.
  (across, up) = (to.left - from.left, to.bottom - from.bottom)
  is_whole_across = is_whole(scene, turn, :left, :right, wanted.speed_x, across, after.speed_x)
  is_whole_up = is_whole(scene, to, :down, :up, wanted.speed_y, up, after.speed_y)

  // She stands exactly when something solid is under her feet, and clings only to a solid wall.
  is_footing_true = match after.footing {
    :ground => is_against(scene, to, :down)
    :wall_on_left => is_against(scene, to, :left) and not is_against(scene, to, :down)
    :wall_on_right => is_against(scene, to, :right) and not is_against(scene, to, :down)
    :air => every side: Direction { side == :up or not is_against(scene, to, side) }
  }

  is_path_clear and is_whole_across and is_whole_up and is_footing_true
}

// Only the jump key's going down sends her upward, in that tick or soon after.
pub spec fn jumps_only_for_a_press(before: Runner, keys: Keys, after: Runner) -> Bool {
  is_pressed = (keys.is_jumping and not before.was_jumping) or before.remembers_press()
  after.was_jumping == keys.is_jumping
    and (is_pressed or (not after.remembers_press() and after.speed_y <= max(before.speed_y, 0)))
}

// Plays one tick.
pub fn Runner.step(edit self, scene: Scene, keys: Keys) {
  proved require scene.shadow == @body
  claim is_fair_move(scene, old self, keys, self)
  claim jumps_only_for_a_press(old self, keys, self)

  self = @urged_by(keys)
  @move_across(scene)
  @move_up_or_down(scene)
  @footing = footing_at(scene, @body)
}

// Gives her the speeds that the keys and gravity ask for. It can't see the street or the clock.
fn Runner.urged_by(take self, keys: Keys) -> Runner {
  spec may_jump = keys.is_jumping or old @jump_grace != 0
  spec sign = keys.steer.sign

  // A held key speeds her up that way until she's at top speed, unless she's kicking off a wall.
  claim if sign != 0 and old @push <= 0 and not may_jump {
    result.speed_x * sign > old @speed_x * sign or result.speed_x * sign == top_speed
  }

  // She never hangs in the air: without a jump, she is either dropping or rising more slowly.
  claim if not may_jump { result.speed_y < 0 or result.speed_y < old @speed_y }
  claim jumps_only_for_a_press(old self, keys, result)

  @steer(keys.steer)
  @fall(keys)
  @jump(keys.is_jumping)
  self
}

fn Runner.steer(edit self, steer: Steer) {
  if @push > 0 {
    @push -= 1
    return
  }

  if steer != :straight { @faces_left = steer == :left }
  change = if @footing == :ground { grip } else { air_grip }
  @speed_x += (steer.sign * top_speed - @speed_x).clamp(-change, change)
}

fn Runner.fall(edit self, keys: Keys) {
  is_sliding = (@footing, keys.steer) is (:wall_on_left, :left) | (:wall_on_right, :right)
  @speed_y = max(@speed_y - gravity, if is_sliding { -fastest_wall_slide } else { -fastest_fall })
  if not keys.is_jumping and @is_leaping() { @speed_y = hop_speed }
}

fn Runner.jump(edit self, is_jumping: Bool) {
  @jump_grace = if is_jumping and not @was_jumping { grace_ticks } else { max(@jump_grace - 1, 0) }
  @was_jumping = is_jumping
  @footing_grace = if @footing == :air { max(@footing_grace - 1, 0) } else { grace_ticks }
  if @footing != :air { @last_footing = @footing }
  if @jump_grace == 0 or @footing_grace == 0 { return }

  @jump_grace = 0
  @footing_grace = 0
  if @last_footing == :ground {
    @speed_y = jump_speed
    return
  }

  @faces_left = @last_footing == :wall_on_right
  @speed_x = if @faces_left { -top_speed } else { top_speed }
  @speed_y = wall_jump_speed
  @push = push_ticks
}

fn Runner.move_across(edit self, scene: Scene) {
  direction: Direction = if @speed_x < 0 { :left } else { :right }
  wanted = @body.moved(direction, @speed_x.abs())
  @body = collision.slide(scene, @body, direction, @speed_x.abs())
  if @body != wanted { @speed_x = 0 }
}

fn Runner.move_up_or_down(edit self, scene: Scene) {
  direction: Direction = if @speed_y < 0 { :down } else { :up }
  wanted = @body.moved(direction, @speed_y.abs())
  @body = collision.slide(scene, @body, direction, @speed_y.abs())
  if @body != wanted { @speed_y = 0 }
}

fn footing_at(scene: Scene, body: Rect) -> Footing {
  if collision.touches(scene, body, :down) { return :ground }
  if collision.touches(scene, body, :right) { return :wall_on_right }
  if collision.touches(scene, body, :left) { return :wall_on_left }
  :air
}
