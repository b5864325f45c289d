// Puts a pond together on a canvas, a frame at a time.
import browser
import ../rules/fish { Plan }
import ../rules/growth { Food }
import ../rules/look { Look }
import ./basin { Basin }
import ./comet { Sprite }
import ./glimmer
import ./pen { Pen, fill_circle, is_intact, sheet_of, stroke_ring }
import ./pose { Pose }
import ./scenery { Scenery, Setting }
import ./skin { Mold }
import ./tags
import ./water { Water, ripple_seconds }

// All that the stage is told about a fish.
pub data Resident { id: Int, name: Text, look: Look, plan: Plan = :undecided }

pub type Stage {
  pub water: Water = Water(),
  setting: Setting,
  glimmer: HTMLCanvasElement,
  food: Food = :flakes,
  scenery: Scenery? = none,
  sprites: Map<Int, Sprite> = Map(),
}

pub fn Stage.new(setting: Setting) -> Stage { Stage { setting, glimmer: new_glimmer() } }

fn new_glimmer() -> HTMLCanvasElement { sheet_of(glimmer.pixels(), glimmer.size, glimmer.size) }

// Paints the scenery afresh if the canvas has changed size.
pub fn Stage.fit(edit self, canvas: HTMLCanvasElement) {
  (width, height) = (canvas.width, canvas.height)
  if @scenery is some(painted) and painted.has_size(width, height) { return }

  @water.basin = Basin(F64(width) / F64(height))
  @scenery = Scenery(@setting, @water.basin, width, height)
}

// A browser that restarts its graphics empties these. `stock` sees to the fish.
pub fn Stage.repaint_if_emptied(edit self) {
  if not is_intact(@glimmer) { @glimmer = new_glimmer() }
  if @scenery is some(painted) and painted.was_emptied() {
    @scenery = Scenery(@setting, @water.basin, painted.bed.width, painted.bed.height)
  }
}

pub fn Stage.stock(edit self, residents: [Resident], mold: Mold) {
  for resident in residents {
    if @sprites.get(resident.id) is some(sprite) and not sprite.needs_repainting(resident.look) {
      continue
    }

    @sprites[resident.id] = Sprite(mold, resident.look)
  }

  // Fry are drawn a little larger than life, so that they can be seen.
  @water.stock(
    Map.of(residents, resident => (resident.id, 20.0 + 0.52 * F64(resident.look.length)))
  )
}

pub fn Stage.scatter(edit self, food: Food) {
  @food = food
  @water.scatter_food()
}

pub fn Stage.draw(self, pen: Pen) {
  painted = @scenery else panic("a stage is fitted before it's drawn")
  basin = @water.basin
  (left, top) = (-basin.width / 2.0, -basin.height / 2.0)
  scenery.center_on(pen, basin)
  pen.draw_image(painted.bed, left, top, basin.width, basin.height)
  @draw_glimmer(pen)
  for swimmer in @water.swimmers {
    comet.draw_shadow(pen, @sprites[swimmer.id].look, swimmer.pose, "rgb(0 12 14 / 0.24)")
  }

  // A small fish's scales would sparkle without the finer smoothing.
  pen.image_smoothing_quality = :medium
  for swimmer in @water.swimmers { comet.draw(pen, @sprites[swimmer.id], swimmer.pose) }
  pen.image_smoothing_quality = :low
  @draw_surface(pen)
  pen.draw_image(painted.bank, left, top, basin.width, basin.height)
}

pub fn Stage.draw_tags(self, pen: Pen, residents: [Resident], noticed: Int?) {
  for resident in residents.sorted_by(it => it.id == noticed) {
    pose = @water.swimmers.first_where(it => it.id == resident.id)?.pose
      else panic("it has been stocked")
    if resident.id == noticed { @lift(pen, resident, pose) }
    match resident.plan {
      :keep => tags.draw_keep_mark(pen, pose)
      :offer => tags.draw_offer_mark(pen, pose)
      :undecided => {}
    }
  }
}

// A fish that's noticed is drawn again on top, since it may be under a lily or another fish.
fn Stage.lift(self, pen: Pen, resident: Resident, pose: Pose) {
  tags.draw_spotlight(pen, pose, resident.name)
  comet.draw(pen, @sprites[resident.id], pose)
}

// Two nets of light slide across each other, which makes them seem to shimmer.
fn Stage.draw_glimmer(self, pen: Pen) {
  net = pen.create_pattern(@glimmer, "repeat") else return
  pen.global_alpha = 0.06
  for (zoom, drift) in [(2.1, 7.0), (2.9, -5.0)] {
    net.set_transform(
      a: zoom,
      b: 0.6,
      c: -0.6,
      d: zoom,
      e: drift * @water.time,
      f: 3.0 * @water.time,
    )
    pen.fill_style = net
    scenery.fill_basin(pen, @water.basin)
  }

  pen.global_alpha = 1
}

fn Stage.draw_surface(self, pen: Pen) {
  for crumb in @water.crumbs { fill_circle(pen, crumb, 2.6, crumb_color(@food)) }
  pen.line_width = 1.2
  for ripple in @water.ripples {
    spread = ripple.age / ripple_seconds
    pen.stroke_style = "rgb(225 255 245 / {0.4 * (1.0 - spread) * (1.0 - spread)})"
    for reach in [44.0, 28.0] { stroke_ring(pen, ripple.at, 3.0 + reach * spread) }
  }
}

table crumb_color(food: Food) -> Str {
  :flakes     => "#eccb86"
  :bloodworms => "#f0667a"
  :duckweed   => "#a8dc5c"
}
