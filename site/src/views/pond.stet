import browser
import ../scene/scenery { Setting }
import ../scene/stage { Resident, Stage }
import ./animation

// Food is scattered on the water whenever `is_fed` turns true.
pub view PondCanvas(setting: Setting, residents: List<Resident>, is_fed: Bool = false) {
  var stage = Stage(setting)

  task scatter_food {
    run while is_fed

    @stage.water.scatter_food()
  }

  fn run(canvas: HTMLCanvasElement) {
    await animation.animate(canvas, (pen, seconds) => {
      @stage.fit(canvas)
      @stage.stock(residents, animation.mold)
      @stage.water.advance(seconds, none)
      @stage.draw(pen)
    })
  }

  <canvas
    class="pond"
    role="img"
    aria-label="A pond with {residents.size} goldfish"
    on.mount={await run(element)}
  ></canvas>
}
