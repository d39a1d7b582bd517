// Moves a body through a scene. These are the only functions that the runner feels the street with.
import ./rect { Direction, Rect }
import ./scene { Scene }

pub spec fn is_clear(scene: Scene, from: Rect, to: Rect) -> Bool {
  every surface in scene.street.surfaces {
    not (scene.is_solid(surface) and surface.rect.is_between(from, to))
  }
}

pub spec fn is_against(scene: Scene, body: Rect, side: Direction) -> Bool {
  any surface in scene.street.surfaces {
    scene.is_solid(surface) and body.meets(surface.rect, side)
  }
}

// Returns how much of the distance the body can cover.
pub fn room(scene: Scene, body: Rect, direction: Direction, distance: Int) -> Int {
  proved require distance >= 0
  claim 0 <= result <= distance
  claim every surface in scene.street.surfaces {
    if scene.is_solid(surface) and body.gap_to(surface.rect, direction) is some(gap) {
      result <= gap
    }
  }

  claim result == distance
    or (any surface in scene.street.surfaces {
      scene.is_solid(surface) and body.gap_to(surface.rect, direction) == result
    })

  var nearest = distance
  for surface in scene.street.surfaces {
    gap = body.gap_to(surface.rect, direction) else continue
    if gap < nearest and scene.is_solid(surface) { nearest = gap }
  }

  nearest
}

pub fn touches(scene: Scene, body: Rect, side: Direction) -> Bool {
  claim result == is_against(scene, body, side)

  room(scene, body, side, 1) == 0
}

// Returns where the body ends up when it tries to move this far.
pub fn slide(scene: Scene, body: Rect, direction: Direction, distance: Int) -> Rect {
  proved require distance >= 0 and body.left < body.right and body.bottom < body.top

  // It never passes through anything solid, however thin that is or however fast it goes.
  claim if is_clear(scene, body, body) { is_clear(scene, body, result) }

  // Only something solid can stop it.
  claim result == body.moved(direction, distance) or is_against(scene, result, direction)

  body.moved(direction, room(scene, body, direction, distance))
}
