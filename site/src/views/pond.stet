import browser
import ../rules/growth { Food }
import ../scene/point { Point }
import ../scene/scenery { Setting }
import ../scene/stage { Resident, Stage }
import ./animation

// `noticed` is the fish that's ringed and named. Each new `meal` is scattered on the water.
pub view PondCanvas(
  setting: Setting,
  residents: List<Resident>,
  edit noticed: Int?,
  meal: Food? = none,
  meals_served: Int = 0,
  on.pick: Int,
) {
  var stage = Stage(setting)

  // A click can't go by `noticed`, which a card clears as the press takes its focus away.
  var pointed_at: Int? = none

  // The count falls when a meal is undone. Ending a week leaves it alone, and the crumbs too.
  task scatter_food {
    restart on meals_served

    if meal is some(food) { @stage.scatter(food) } else { @stage.water.clear_food() }
  }

  fn run(canvas: HTMLCanvasElement) {
    await animation.animate(canvas, (pen, seconds) => {
      @stage.fit(canvas)
      @stage.repaint_if_emptied()
      @stage.stock(residents, animation.mold)
      @stage.water.advance(seconds, @noticed)
      @stage.draw(pen)
      @stage.draw_tags(pen, residents, @noticed)
    })
  }

  fn point_of(event: PointerEvent) -> Point {
    basin = @stage.water.basin
    Point(
      (event.x / event.width - 0.5) * basin.width,
      (event.y / event.height - 0.5) * basin.height,
    )
  }

  fn point_at(id: Int?) {
    @pointed_at = id
    @noticed = id
  }

  fn pick(point: Point) {
    @stage.water.splash(point)
    on.pick(@stage.water.swimmer_at(point, favored: @pointed_at) else return)
  }

  // The cards below the pond do all of this from the keyboard.
  <div
    class="waterside"
    class.over-fish={@noticed is not none}
    role="presentation"
    on.pointermove={point_at(@stage.water.swimmer_at(point_of(event)))}
    on.pointerleave={point_at(none)}
    on.click={pick(point_of(event))}
  >
    <canvas
      class="pond"
      role="img"
      aria-label="A pond with {residents.size} goldfish"
      on.mount={await run(element)}
    ></canvas>
  </div>
}
