// The parts of a pond that keep still: the bed below the fish, and the bank above them.
import browser
import math { tau }
import random { Rng }
import ../noise
import ./basin { Basin }
import ./pen { Pen, fill_oval, is_intact, new_sheet, placed, trace_line }
import ./plants { Plant }
import ./point { Point }

pub table Setting | water_hue: Int | stone_hue: Int | grass_hue: Int | plant: Plant
    | is_tiled: Bool {
  garden   | 172 | 40  | 95  | :lily     | false
  mill     | 160 | 50  | 110 | :lily     | false
  maple    | 182 | 18  | 48  | :maple    | false
  slate    | 205 | 215 | 150 | :lily     | false
  fountain | 192 | 28  | 105 | :blossom  | true
  farm     | 120 | 45  | 72  | :duckweed | false
}

pub data Scenery { bed: HTMLCanvasElement, bank: HTMLCanvasElement }

pub fn Scenery.new(setting: Setting, basin: Basin, width: Int, height: Int) -> Scenery {
  var rng = random.new(Int(setting))
  [bed, bank] = [new_sheet(width, height), new_sheet(width, height)]
  for sheet in [bed, bank] { center_on(sheet, basin) }
  paint_bed(bed, setting, basin, edit rng)
  paint_bank(bank, setting, basin, edit rng)
  Scenery { bed: bed.canvas, bank: bank.canvas }
}

pub fn Scenery.has_size(self, width: Int, height: Int) -> Bool {
  @bed.width == width and @bed.height == height
}

pub fn Scenery.was_emptied(self) -> Bool { not is_intact(@bed) or not is_intact(@bank) }

// Makes the pen draw in the basin's units.
pub fn center_on(pen: Pen, basin: Basin) {
  zoom = F64(pen.canvas.width) / basin.width
  pen.set_transform(zoom, 0, 0, zoom, zoom * basin.width / 2.0, zoom * basin.height / 2.0)
}

pub fn fill_basin(pen: Pen, basin: Basin) {
  pen.fill_rect(-basin.width / 2.0, -basin.height / 2.0, basin.width, basin.height)
}

fn paint_bed(pen: Pen, setting: Setting, basin: Basin, edit rng: Rng) {
  hue = setting.water_hue
  pen.fill_style = "hsl({hue} 35% 16%)"
  fill_basin(pen, basin)
  if setting.is_tiled {
    paint_tiles(pen, basin, hue, edit rng)
  } else {
    paint_pebbles(pen, basin, edit rng)
  }

  // The water deepens toward the middle, where it all but hides the bed.
  pen.scale(basin.width / 2.0, basin.height / 2.0)
  depth = pen.create_radial_gradient(0.05, 0.05, 0.2, 0, 0, 1.15)
  depth.add_color_stop(0, "hsl({hue + 14} 62% 15% / 0.96)")
  depth.add_color_stop(0.55, "hsl({hue + 4} 52% 20% / 0.9)")
  depth.add_color_stop(1, "hsl({hue - 14} 42% 28% / 0.62)")
  pen.fill_style = depth
  pen.fill_rect(-1, -1, 2, 2)
}

fn paint_pebbles(pen: Pen, basin: Basin, edit rng: Rng) {
  for _ in 0..1500 {
    at = Point((rng.float() - 0.5) * basin.width, (rng.float() - 0.5) * basin.height)
    (size, angle) = (5.0 + 13.0 * rng.float() * rng.float(), rng.float() * tau)
    fill_oval(pen, at.moved(1.0, 2.5), size, 0.75 * size, angle, "rgb(0 10 10 / 0.5)")
    fill_oval(
      pen,
      at,
      size,
      0.72 * size,
      angle,
      "hsl({rng.between(30, 110)} 16% {rng.between(26, 58)}%)",
    )
  }
}

fn paint_tiles(pen: Pen, basin: Basin, hue: Int, edit rng: Rng) {
  (across, down) = (noise.whole(basin.width / 60.0) + 1, noise.whole(basin.height / 60.0) + 1)
  for x in -across..across {
    for y in -down..down {
      pen.fill_style = "hsl({hue + rng.between(-20, 20)} 55% {rng.between(45, 80)}%)"
      pen.fill_rect(30 * x, 30 * y, 28, 28)
    }
  }
}

fn paint_bank(pen: Pen, setting: Setting, basin: Basin, edit rng: Rng) {
  cast_shadows(pen, basin, 14.0)
  pen.fill_style = "hsl({setting.grass_hue} 30% 19%)"
  pen.begin_path()
  pen.rect(-basin.width, -basin.height, 2.0 * basin.width, 2.0 * basin.height)
  trace_line(pen, List.filled_by(120, i => basin.point_at(F64(i) * tau / 120.0, 1.02)))
  pen.fill(fill_rule: :evenodd)

  cast_shadows(pen, basin, 0.0)
  for _ in 0..260 {
    root = basin.point_at(rng.float() * tau, 1.08 + 0.25 * rng.float())
    plants.paint_tuft(pen, root, 24.0, setting.grass_hue, edit rng)
  }

  cast_shadows(pen, basin, 4.0)
  for angle in [0.75, 2.45, 4.05, 5.3] {
    plants.paint_drift(pen, setting.plant, basin.point_at(angle, 0.84), edit rng)
  }

  paint_rim(pen, setting, basin, edit rng)
  for angle in [0.85, 2.3, 3.85, 5.5] {
    plants.paint_tuft(pen, basin.point_at(angle, 1.17), 100.0, setting.grass_hue, edit rng)
  }
}

// A canvas measures its shadows in pixels, whatever the pen's scale.
fn cast_shadows(pen: Pen, basin: Basin, height: F64) {
  pixels = height * F64(pen.canvas.width) / basin.width
  pen.shadow_color = "rgb(0 14 14 / 0.45)"
  pen.shadow_blur = 1.6 * pixels
  pen.shadow_offset_x = 0.5 * pixels
  pen.shadow_offset_y = 0.8 * pixels
}

fn paint_rim(pen: Pen, setting: Setting, basin: Basin, edit rng: Rng) {
  var previous = Point(0.0, 0.0), size = 20.0
  for step in 0..900 {
    at = basin.point_at(F64(step) * tau / 900.0, 1.03)
    if at.distance_to(previous) < 1.6 * size { continue }
    size = 17.0 + 12.0 * rng.float()
    paint_stone(pen, at, size, previous.angle_to(at), setting.stone_hue, edit rng)
    previous = at
  }
}

fn paint_stone(pen: Pen, at: Point, size: F64, angle: F64, hue: Int, edit rng: Rng) {
  (lightness, top) = (rng.between(50, 68), at.moved(4.1, 0.4 * size))
  shading = pen.create_radial_gradient(top.x, top.y, 0.3 * size, top.x, top.y, 1.5 * size)
  shading.add_color_stop(0, "hsl({hue} {rng.between(7, 18)}% {lightness}%)")
  shading.add_color_stop(1, "hsl({hue + 30} 10% {lightness - 26}%)")
  corners = List.filled_by(7, i => {
    turn = F64(i) * tau / 7.0
    at.moved(angle + turn, size * (0.62 + 0.3 * turn.cos().abs() + 0.36 * rng.float()))
  })

  pen.fill_style = shading
  pen.begin_path()
  for i in 0..=7 {
    (corner, next) = (corners[i % 7], corners[(i + 1) % 7])
    (x, y) = ((corner.x + next.x) / 2.0, (corner.y + next.y) / 2.0)
    if i == 0 { pen.move_to(x, y) } else { pen.quadratic_curve_to(corner.x, corner.y, x, y) }
  }

  pen.fill()
}
